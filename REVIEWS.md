# Reviews

## 2027-01-08, at beeea1b

### What was tried
All of this was on the built program, in a terminal.
- `m`: twice, undone and redone, from flagged lines, and on repeats with hyphens, unfamiliar words, a
  stray `†` or a reading of their own. No bug was found in it.
- Pastes with tabs, no-break spaces, CRLF, a psalter's bars, odd verse numbers and run-on lines.
  The endings' rules were also run over a large list of English words.
- Files that were cut short, empty, linked, in a missing folder, replaced while open or open in two
  desks, and the program piped into itself.
- 926 sessions of up to 400 random keys, clicks and pastes of odd Unicode, in windows as small as 5
  by 3. None panicked, and every file that was saved could be printed.
- 10,000 verses, where no command took much over a second, and a whole Psalter as one verse.

### Bugs, worst first
1. **Work is lost with no warning if the psalm's file is replaced after the last edit.**
   - Input: make p.json with one verse, quit, and run `cp p.json old.json`. Open p.json, add
     `He shall feed me * in a green pasture`, press Esc and wait a second, so that it's saved. In
     another shell run `cp old.json p.json`, as a sync or a restore might. Press `q`.
   - Right: the desk says that the file has changed, and keeps the psalm that's on the screen in a
     rescued file. NOTES.md has "If another program changes the psalm's file, the desk stops saving
     there and says so", and rule 7 is that work is never lost or overwritten without her being told.
   - Seen: both verses stay on the screen with no warning. The desk exits with 0, says nothing and
     writes no rescued file. The new verse is in no file. It's the same after `: > p.json` or
     `rm p.json`, which lose the whole psalm.
   - It happens even once the desk has noticed. After the `cp`, press `|`, and it says "NOT SAVED:
     another program has changed the file". Press `u`, and that warning goes. `q` then exits with 0,
     and again the verse is in no file.
2. **"Presented" and "presenting" are accented on an unstressed syllable, with no flag.**
   - Input: `Their gifts they presented * the Lord is presenting`, under Tone 8G.
   - Right: ^D and ^A on "sent", or else the words are flagged as unfamiliar. They're only ever said
     "pre-SENT-ed" and "pre-SENT-ing", and SPEC.md puts accented notes only on stressed syllables.
   - Seen: `| pres-ent-ed` with ^D on "pres", and `| Lord is pres-ent-ing` with ^A on "pres". Neither
     line is flagged.
3. **`f` parts an opening quote from its word, after a dash.** This one is small.
   - Input: `I said unto the Lord—“Thou art my God” * hear the voice of my prayer`, and `f` on "Lord".
   - Right: the flex line ends `Lord— †`, and the next begins `“Thou`. NOTES.md says of the words on
     each side of a `†` that "Their punctuation stays with them".
   - Seen: the sheet has `I said unto the | Lord—“ †`, and then `Thou art my | God” *`.

### For the owner to decide
These look deliberate, or are gaps that README.md or NOTES.md names. Each was tried, and could hurt.
- **Alt and a letter, while typing, acts as Esc and then a command.** Alt-D, which erases a word in
  a shell, deletes the verse. Alt-B, which many terminals send for Option-Left, ends the typing, so
  what's typed next runs as commands. `e`, Alt-B and "good " deleted the verse and intoned the psalm,
  and the space cleared the notice. `u` would bring it back, but after `q` it's gone.
- **A hyphen can put the accent on a weak syllable, with no flag,** where the parts are familiar and
  the whole isn't: "some-thing", "house-hold", "sun-rise" and "good-for-no-thing" are accented on
  their last parts. So is "nothing" when it's pasted as `no- | thing`, from a pointed psalter, or is
  broken over two pasted lines at its hyphen.
- **"Learned" and "cursed" are one syllable, with no flag,** though a choir often gives them two.
- **In a numbered paste, an unnumbered line with no `*` joins the verse above, with no notice.** A
  refrain such as "Praise the Lord, O my soul." became the end of verse 1, and took its closing. So
  did "Glory be to the Father," for the last verse, where the Gloria's `*` was on its next line.
- **Ctrl-C doesn't cancel an edit.** Erasing "thing." from "nothing." and pressing Ctrl-C saved
  "lack no", and undo ends with the desk.

## 2027-01-08, a second review, at 5c102c0

The code is the same as at beeea1b, so the bugs above are still open.

### What was tried
All of this was on the built program, in a terminal, where the first review hadn't looked.
- Marks under the verse box's editing keys. In 1,483 random edits of verses that repeat their words,
  by typing, pasting, Backspace, Delete, Ctrl-K, Ctrl-U and Ctrl-Y, each untouched word kept just its
  own marks. Ctrl-W and Ctrl-_ were tried by hand.
- The dialogs of `w`, `c` and `t`, with clicks behind one and in a window of 18 rows. The endings of
  taught words, and teaching a word that has a hand mark.
- `--borrow` twice, from the psalm itself and into a finished psalm. Odd command lines and file
  names, and files outside the working folder.
- Files saved by the build at dcfd160, before there were flexes. Ctrl-Z in the middle of a verse,
  and then closing the terminal, which lost nothing.
- A sheet of 400 verses with flexes, intonations, wide letters and a long chant. Its 81 pages kept
  to 76 by 60, and `p` and `--print` gave the same bytes.

### Bugs, worst first
1. **Undoing an erasure while typing can move a hand mark to the other half, with no warning.**
   - Input: under Tone 8G, `The Lord is with him * and all kings shall serve him`, with `^` on the
     first "him". Press `e`, go back to just before "and", and press Ctrl-K, which erases the second
     half. Press Ctrl-_, the box's undo, which brings it back, and then Enter.
   - Right: the verse is as it was, with the accent on the first "him", which was never touched.
     NOTES.md has "A mark belongs to its word" and "It doesn't pass to the same word elsewhere".
   - Seen: the accent is on the second "him", and is saved there. There's no notice and no flag, and
     `--print` exits with 0. Both lines have changed: `with | him` is now `The | Lord is with him`,
     and `all | kings shall serve him` is now `kings | shall serve him`.
   - A bar does the same, from the first "Lord" of
     `O give thanks unto the Lord * and praise the name of the Lord`. Ctrl-Y in place of Ctrl-_ is
     right.
2. **Once "axe" is taught, "axes" is sung as one syllable, with no flag.** This one is small.
   - Input: under Tone 8G, `They smite it with an axe * they break it down with axes`. Press `w` on
     "axe", then Right, `-` and Enter, to teach it as one stressed syllable.
   - Right: ^A on "ax" and ~G on "es", as "prais-es" is divided, or else "axes" stays flagged.
     NOTES.md has "A taught word's regular forms are familiar too", and every syllable is to be sung.
   - Seen: the flag on "axes" goes, and the sheet has `| down with axes`, with ^A~G on the whole word.

### For the owner to decide
Each was tried, and could hurt.
- **A paste that has a line break ends the typing with no notice, so the next words run as
  commands.** NOTES.md has the rule, but README.md says only that Esc stops typing. After a paste of
  two verses, typing `Lord, have mercy * and hear us.` and Enter intoned the psalm and deleted verse 1.
  The comma cleared the notice. A second paste, in place of that typing, is dropped with no notice.
- **`--borrow` can repoint a finished psalm, with no notice and no undo.** Borrowing from a psalm
  where "him" was taught as stressed moved both bars of bug 1's verse, when it had no hand marks, and
  `u` had nothing to undo. It also skips a chant whose name this psalm already has, and doesn't say
  so. So a chant that was corrected in the other psalm stays wrong here.
- **`w` can leave a hand mark on another syllable, with no notice,** since a mark stays on its
  letter. `^` on the unfamiliar "Manasseh", which is then taught as "Ma-NAS-seh", puts ^A on "Ma",
  with no flag. A bar in `glo-| ry` goes to the word's start when it's taught as "glor-y".
- **Teaching a noun can hide an adjective's flag.** Once "crook" is taught, "crooked" is one
  syllable, with no flag. It's the same rule as for "learned" above, but nobody says it that way.
