# Notes

## Open questions about the spec
None.

## Rules that must always hold
1. Every syllable is sung exactly once, and in order, across a flex too.
2. The desk never proposes an accented note on an unstressed syllable, and my words stay as I
   spelled them.
3. A line is flagged if it can't be sung to the chant, and only then. A stray `*` or `†` is one
   such cause, and so is an unfamiliar word that the intonation reaches.
4. A mark that I placed is obeyed, or else its line is flagged and still shows the mark.
5. Choosing another chant never changes my words or my marks.
6. The closing is worked back from the last stresses: it starts as late as it can.
7. My work is never lost or overwritten without my being told.
8. An intonation is sung whole and in order, or not at all. It never shares a syllable with a
   closing, and never moves a bar or an accent.
9. Placing, moving or lifting a `†` never changes my words or drops a hand mark.
10. `m` changes no word, and touches no line but the chosen line's repeats.
11. A copied mark is on the same letter of the same word as the one that it came from.
12. When the desk ends after I've changed a psalm, that psalm is in its file, or I'm told where it
    is.
13. Only Esc, Enter or the desk's ending stops my typing of a verse.
14. A mark never passes to another copy of its word.

## Other rules
- A spare note is sung only when there's a syllable left for it, like the hollow note of a Gregorian
  tone. It gets its syllable before a later slurred note does, unless that one would then join it.
  So `^A (G) F ~E` sings "right-eous-ness" as A, G, F~E.
- A hand-placed accent may fall on an unstressed syllable.
- A short line may have no recitation, and a plain note may fall on a stressed syllable.
- An unfamiliar word flags its line only if the closing can't be fitted after it, or the intonation
  reaches it before the bar. The flag doesn't name the word if the fault is in what follows it. The
  guess that `w` starts from is never used until it's accepted.
- The intonation flags the first unfamiliar word that it reaches, even if there seem to be too few
  syllables before the bar, since nobody knows yet how many that word has.
- Pronouns, articles, prepositions and auxiliaries of one syllable are unstressed until taught
  otherwise.
- A taught word's regular forms are familiar too, except for `'s` after "ch". An "-ed" is sounded
  only after t or d, or in a listed word such as "a-ged". So "learn-ed" has to be taught.
- "Present" and "perfect" are stressed on their first syllables, and their forms in "-ed", "-eth"
  and "-ing" on their second. So is "presentest", but "perfectest" is taken as the adjective's.
- Parts are joined by one hyphen, plain or typeset, with nothing else between them. `--` is a dash.
- All the parts that hyphens join are one word, or none are. So "lov-ing-kind-ness" is flagged for
  "ness". But `f` passes all of them, even in "loving-kindness".
- On a familiar word that's typed in parts, `w` teaches the whole word, starting at the chosen part.
  It can add a break, but can't remove one that's at a hyphen. What was taught of a part by itself,
  such as "thing", doesn't apply inside such a word.
- A chant that the desk would refuse, since a slurred note has no note to join, fits no line. A file
  that holds one still opens, so that it can be revised.
- A line has one bar, so placing another moves it. If lifting or moving a `†` brings two of mine
  into one line, it's flagged and shows both.
- In a verse with no `*`, a colon with a space on each side divides the halves.
- A line with a stray `*` is flagged under every chant, and that reason comes before any other. A
  stray `†` comes next, and then a chant's having no flex.
- A `†` between two words belongs to the first, however it's spaced. Their punctuation stays with
  them. One that's typed beside a hyphen parts the words there.
- `f` adds no space where the words had none, as at a dash. Lifting a `†` leaves a space if the
  words would run together. The cursor stays on its syllable.
- On a word that has one of several `†`, `f` lifts only that word's.
- A pasted line that ends in `†` doesn't run on past a blank line, or into a numbered one.
- `m` removes a repeat's hand marks that the chosen line lacks, and says how many, by rule 7. If the
  chosen line has two bars, both are copied.
- A repeat already matches if it has the same marks on the same letters, in whatever order they were
  placed. A mark on another letter of the same syllable doesn't match.
- A hyphen in place of a space keeps a line from being a repeat only where it makes one word of the
  parts. So "no-thing" isn't "no thing", but "loving-kindness" is "loving kindness".
- If a line has no hand mark and no repeat, `m` says the first. With no verses, it does nothing.
- For `m`, an undivided first half is the line before the `*`, even if it has a stray `†` or its
  verse has no `*`. The kind of apostrophe, or how a diacritic was typed, doesn't make another word.
- A new chant starts with the intonation and flex of the one that was selected. A flex has no
  reciting note of its own.
- An old file's chant is a built-in tone if it has that tone's name and halves, and isn't one of my
  own. A `†` in an old file counts like any other.
- The sheet's heading leaves out a part that the chant lacks. A stray `†` isn't a flex there.
- A `|` or `‖` in typed or pasted text is left out, with a notice, since a psalter's bars were
  placed for another chant. One in a file's punctuation isn't shown.
- Unseen characters in typed or pasted text, such as soft hyphens, are left out.
- A number that begins a verse isn't sung, and later verses count on from it.
- Each pasted line is a verse, unless it follows a `†`, or follows or begins with the divider. In a
  numbered psalm, a verse runs on to the next number, blank line or second divider.
- Esc in the empty box that follows a paste leaves the cursor on the first pasted verse. Ctrl-J in
  a verse acts as a pasted line break.
- A mark belongs to its word. Respelling or removing the word removes the mark, with a warning.
  It comes back if the word is typed again in its place during that edit: in the same half, if the
  verse had two, and as many times as it was erased there. The box's undo (Ctrl-_) and its redo put
  every mark where it was with that text. The same goes for a reading that was set in one place.
- Esc keeps what was typed. A verse that's left blank is removed. Undo lasts until the editor closes.
- While an old verse's box is blank, or has only a number, the file holds that verse as it was
  before the edit, however the desk ends. A box with words is saved, and a new blank verse isn't.
- If another program changes the psalm's file, the desk stops saving there. It says so at the next
  edit or at the end, and undo doesn't clear the warning. A changed psalm that isn't in its file at
  the end goes to NAME.TIME.rescued.json in the working folder, or else is printed.
- An edit that I undid still counts as changing the psalm, and so does what `--borrow` adds.
- A psalm's file that's a link leading out of the working folder is refused at the start.
- The sheet is plain text, in a file or on standard output. The desk doesn't talk to a printer.
- The sheet has 76 columns and 60 rows to a page, and a page never ends inside a verse. Flagged
  lines are printed with their reasons.
- `p` asks first if the sheet's file holds neither the new sheet nor just what this desk last wrote
  there since it was opened. `y` replaces it. Any other key leaves it, says so and does nothing
  else, except that Ctrl-C still ends the desk. A sheet that can't be read isn't replaced.
- A word that is wider than its column is wrapped between syllables, or if need be inside one.
- A window of under 13 columns says "Too narrow" in place of each line. Verses past 999 need more.
- The exit code is 1 for a failure, 2 for a wrong command line, 3 if `--print` printed a flagged
  line, and 130 after Ctrl-C.
