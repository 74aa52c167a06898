# Notes

## Open questions about the spec
- **What is a spare note?** It's taken to be a note that is sung only when there's a syllable left
  for it, like the hollow note of a Gregorian tone. So a pattern also has plain notes, which always
  take a syllable, and slurred notes, without which few lines that end on a stress would fit.
- **May a hand-placed accent fall on an unstressed syllable?** Yes. Only proposed accents are held
  to the stresses.
- **What does "prints" mean?** The sheet is plain text, in a file or on standard output. The program
  doesn't talk to a printer.

## Rules that must always hold
1. Every syllable is sung exactly once, and in order.
2. The desk never proposes an accented note on an unstressed syllable.
3. A line is flagged if it can't fit the chant, and only then.
4. A mark that I placed is obeyed, or else its line is flagged and still shows the mark.
5. Choosing another chant never changes my words or my marks.
6. The closing is worked back from the last stresses: it starts as late as it can.
7. My work is never lost or overwritten without my being told.
