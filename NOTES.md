# Notes

## Open questions about the spec
None.

## Rules that must always hold
1. Every syllable is sung exactly once, and in order, across a flex too.
2. The desk never proposes an accented note on an unstressed syllable.
3. The closing is worked back from the last stresses: it starts as late as it can.
4. An intonation is sung whole and in order, or not at all. It never shares a syllable with a
   closing, and never moves a bar or an accent.
5. A line is flagged if it can't be sung to the chant, and only then. A stray `*` or `†` is one
   such cause, and so is an unfamiliar word that the intonation reaches.
6. A mark that I placed is obeyed, or else its line is flagged and still shows the mark.
7. My words stay as I spelled them. Choosing another chant, or placing, moving or lifting a `†`,
   changes neither my words nor my marks.
8. A mark never passes to another copy of its word. `m` copies one only to the same letter of the
   same word, changes no word, and touches no line but the chosen line's repeats.
9. My work is never lost or overwritten without my being told. When the desk ends after I've
   changed a psalm, that psalm is in its file, or I'm told where it is.
10. Only Esc, Enter or the desk's ending stops my typing of a verse.

## Other rules

### Words
- Pronouns, articles, prepositions and auxiliaries of one syllable are unstressed until taught
  otherwise.
- A taught word's regular forms are familiar too, except for `'s` after "ch". An "-ed" is sounded
  only after t or d, or in a listed word such as "a-ged".
- "Present" and "perfect" are stressed on their first syllables, and their forms in "-ed", "-eth"
  and "-ing" on their second. So is "presentest", but "perfectest" is taken as the adjective's.
- The kind of apostrophe, or how a diacritic was typed, doesn't make another word.
- Parts are joined by one hyphen, plain or typeset, with nothing else between them. `--` is a dash.
- The guess that `w` starts from is never used until it's accepted. On a familiar word that's typed
  in parts, `w` starts at the chosen part, and can add a break but can't remove one at a hyphen.

### Pointing
- A short line may have no recitation.
- Placing a second bar in a line moves the first. If lifting or moving a `†` brings two of mine into
  one line, it's flagged and shows both.
- A flag doesn't name an unfamiliar word if the fault is in what follows it. But the intonation
  flags the first one that it reaches, even if there seem to be too few syllables before the bar,
  since nobody knows yet how many that word has.
- A `†` between two words belongs to the first, however it's spaced. Their punctuation stays with
  them. One that's typed beside a hyphen parts the words there.
- `f` adds no space where the words had none, as at a dash. Lifting a `†` leaves a space if the
  words would run together. The cursor stays on its syllable. On a word that has one of several `†`,
  `f` lifts only that word's.
- A new chant starts with the intonation and flex of the one that was selected.

### Repeats
- An undivided first half is the line before the `*`, even if it has a stray `†` or its verse has no
  `*`.
- A hyphen in place of a space keeps a line from being a repeat only where it makes one word of the
  parts. So "no-thing" isn't "no thing", but "loving-kindness" is "loving kindness".
- A repeat already matches if it has the same marks on the same letters, in whatever order they were
  placed. A mark on another letter of the same syllable doesn't match.
- If a line has no hand mark and no repeat, `m` says the first.

### Typing and pasting
- In a verse with no `*`, a colon with a space on each side divides the halves.
- A number that begins a verse isn't sung, and later verses count on from it.
- Unseen characters in typed or pasted text, such as soft hyphens, are left out. So is a `|` or `‖`,
  with a notice, since a psalter's bars were placed for another chant. A bar in a file's punctuation
  isn't shown.
- Each pasted line is a verse, unless it follows a `†`, or follows or begins with the divider. In a
  numbered psalm, a verse runs on until a line has a second divider. Nothing runs on past a blank
  line, or into a numbered one.
- Ctrl-J in a verse acts as a pasted line break. Esc in the empty box that follows a paste leaves
  the cursor on the first pasted verse.
- Respelling or removing a word removes its marks, with a warning. They come back if the word is
  typed again in its place during that edit: in the same half, if the verse had two, and as many
  times as it was erased there. The box's undo (Ctrl-_) and its redo put every mark where it was
  with that text. The same goes for a reading that was set in one place.
- Esc keeps what was typed in a verse, and one that's left blank is removed. Undo lasts until the
  desk ends.

### Files
- While an old verse's box is blank, or has only a number, the file holds that verse as it was
  before the edit, however the desk ends. A box with words is saved, and a new blank verse isn't.
- The desk says that another program has changed the file at the next edit or at the end, and undo
  doesn't clear the warning. The rescued file is NAME.TIME.rescued.json in the working folder. If
  that can't be written, the psalm is printed.
- An edit that I undid still counts as changing the psalm, and so does what `--borrow` adds.
- A psalm's file that's a link leading out of the working folder is refused at the start.
- A file whose chant has a slurred note with no note to join still opens, so that it can be revised.
- An old file's chant is a built-in tone if it has that tone's name and halves, and isn't one of my
  own.
- The exit code is 1 for a failure, 2 for a wrong command line, 3 if `--print` printed a flagged
  line, and 130 after Ctrl-C.

### The sheet and the screen
- The sheet has 76 columns and 60 rows to a page, and a page never ends inside a verse. Flagged
  lines are printed with their reasons.
- The sheet's heading leaves out a part that the chant lacks. A stray `†` isn't a flex there.
- `p` asks first if the sheet's file holds neither the new sheet nor just what this desk last wrote
  there since it was opened. A key that declines says so and does nothing else, except that Ctrl-C
  still ends the desk. A sheet that can't be read isn't replaced.
- A word that is wider than its column is wrapped between syllables, or if need be inside one.
- A window of under 13 columns says "Too narrow" in place of each line. Verses past 999 need more.
