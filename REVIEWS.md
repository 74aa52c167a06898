# Reviews

## 2027-01-08, at beeea1b

### What was tried
All of this was on the built program, in a terminal.
- `m`: twice, undone and redone, from flagged lines, and on repeats with hyphens, unfamiliar words, a
  stray `†` or a reading of their own. No bug was found in it.
- Pastes with tabs, no-break spaces, CRLF, a psalter's bars, odd verse numbers and run-on lines.
  The endings' rules were also run over a large list of English words.
- Files that were cut short, empty, linked, in a missing folder, replaced while open or open in two
  desks, and the program piped into itself.
- 926 sessions of up to 400 random keys, clicks and pastes of odd Unicode, in windows as small as 5
  by 3. None panicked, and every file that was saved could be printed.
- 10,000 verses, where no command took much over a second, and a whole Psalter as one verse.

### Bugs, worst first
1. **Work is lost with no warning if the psalm's file is replaced after the last edit.**
   - Input: make p.json with one verse, quit, and run `cp p.json old.json`. Open p.json, add
     `He shall feed me * in a green pasture`, press Esc and wait a second, so that it's saved. In
     another shell run `cp old.json p.json`, as a sync or a restore might. Press `q`.
   - Right: the desk says that the file has changed, and keeps the psalm that's on the screen in a
     rescued file. NOTES.md has "If another program changes the psalm's file, the desk stops saving
     there and says so", and rule 7 is that work is never lost or overwritten without her being told.
   - Seen: both verses stay on the screen with no warning. The desk exits with 0, says nothing and
     writes no rescued file. The new verse is in no file. It's the same after `: > p.json` or
     `rm p.json`, which lose the whole psalm.
   - It happens even once the desk has noticed. After the `cp`, press `|`, and it says "NOT SAVED:
     another program has changed the file". Press `u`, and that warning goes. `q` then exits with 0,
     and again the verse is in no file.
2. **"Presented" and "presenting" are accented on an unstressed syllable, with no flag.**
   - Input: `Their gifts they presented * the Lord is presenting`, under Tone 8G.
   - Right: ^D and ^A on "sent", or else the words are flagged as unfamiliar. They're only ever said
     "pre-SENT-ed" and "pre-SENT-ing", and SPEC.md puts accented notes only on stressed syllables.
   - Seen: `| pres-ent-ed` with ^D on "pres", and `| Lord is pres-ent-ing` with ^A on "pres". Neither
     line is flagged.
3. **`f` parts an opening quote from its word, after a dash.** This one is small.
   - Input: `I said unto the Lord—“Thou art my God” * hear the voice of my prayer`, and `f` on "Lord".
   - Right: the flex line ends `Lord— †`, and the next begins `“Thou`. NOTES.md says of the words on
     each side of a `†` that "Their punctuation stays with them".
   - Seen: the sheet has `I said unto the | Lord—“ †`, and then `Thou art my | God” *`.

### For the owner to decide
These look deliberate, or are gaps that README.md or NOTES.md names. Each was tried, and could hurt.
- **Alt and a letter, while typing, acts as Esc and then a command.** Alt-D, which erases a word in
  a shell, deletes the verse. Alt-B, which many terminals send for Option-Left, ends the typing, so
  what's typed next runs as commands. `e`, Alt-B and "good " deleted the verse and intoned the psalm,
  and the space cleared the notice. `u` would bring it back, but after `q` it's gone.
- **A hyphen can put the accent on a weak syllable, with no flag,** where the parts are familiar and
  the whole isn't: "some-thing", "house-hold", "sun-rise" and "good-for-no-thing" are accented on
  their last parts. So is "nothing" when it's pasted as `no- | thing`, from a pointed psalter, or is
  broken over two pasted lines at its hyphen.
- **"Learned" and "cursed" are one syllable, with no flag,** though a choir often gives them two.
- **In a numbered paste, an unnumbered line with no `*` joins the verse above, with no notice.** A
  refrain such as "Praise the Lord, O my soul." became the end of verse 1, and took its closing. So
  did "Glory be to the Father," for the last verse, where the Gloria's `*` was on its next line.
- **Ctrl-C doesn't cancel an edit.** Erasing "thing." from "nothing." and pressing Ctrl-C saved
  "lack no", and undo ends with the desk.
