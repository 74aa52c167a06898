# Psalm Pointing Desk

The Psalm Pointing Desk is a full-screen terminal editor for a choir director who prepares psalms
for chanting.

A psalm verse has two halves, with a `*` between them. The choir sings most of each half on one
reciting note, and then moves through a short closing pattern on the last few syllables. Marking
where that happens is called pointing. A bar, `|`, shows where the choir leaves the reciting note,
and the closing's notes stand over their syllables.

The desk proposes those marks as you type, by working back from the last stresses of each line. It
keeps any that you place yourself, flags a line that can't fit the chant, and writes a sheet with
the closings aligned.

## From a paste to a printed sheet

1. Build the desk, and open a new psalm. The desk saves your work in that file as you go.

       stet build
       tmp/main 23.json

2. Paste these two verses, and press Esc to stop typing. You could also type them, with Enter after
   each.

       The Lord is my shepherd; * therefore can I lack nothing.
       He shall feed me in a green pasture, * and lead me forth beside the waters of comfort.

3. Press `t`, type `Psalm 23` and press Enter, to give the sheet its title.

4. Press `p` to write the sheet, and `q` to quit. The working folder now has 23.sheet.txt, which is
   plain text for you to print in a fixed-width font:

       Psalm 23
       Tone 8G
         C: ^D (C) (C) ~C *
         C: B C ^A (G) (G) ~G

                                            ^D   ~C
       1                   The Lord is my | shep-herd; *
                                            B C    ^A   ~G
                            therefore can | I lack noth-ing.

                                            ^D  ~C
       2      He shall feed me in a green | pas-ture, *
                                            B    C  ^A  ~G
          and lead me forth beside the wa-| ters of com-fort.

So the choir sings "The Lord is my" on C, "shep" on D and "herd" on C again.

Another psalm may need more work before you print it. Press `c` to choose its chant, and `n` to go
to each flagged line. The desk knows about a thousand of the English Psalter's words, with their
regular endings, and a flag may ask you to teach it another with `w`. Wherever you'd point a line
differently, place your own bar with `|` or your own accent with `^`.

There are two other ways to run the desk:

    tmp/main 23.json --print              # writes the sheet to standard output
    tmp/main 24.json --borrow 23.json     # starts with the words and chants that you taught 23

## The keys

These keys work whenever you aren't typing:

| Key | What it does |
|-|-|
| arrows | Choose a line, and a syllable in it. |
| `a` `i` `e` `d` | Add a verse after this one, insert one before it, edit it or delete it. |
| `\|` `^` `x` | Place or lift your own bar or accent, or lift all your marks in the line. |
| `m` | Copy your marks in this line to its repeats. |
| `f` | Put the flex, `†`, after this word, or lift it. |
| `o` | Intone no verse, the psalm's first, or all of them. |
| `w` | Set a word's syllable breaks and stresses, everywhere or only here. |
| `c` | Choose a chant, or describe your own. |
| `n` | Go to the next flagged line. |
| `t` `p` | Set the title. Write the sheet to 23.sheet.txt, in the working folder. It asks before replacing what this desk didn't write. |
| `u` `r` `?` `q` | Undo, redo, help and quit. |

## Chants

The desk has six Gregorian tones, and you can describe chants of your own. Write each half as its
reciting note, a colon and its closing, such as `C: B C ^A (G) ~G`. There are four kinds of note:

| Note | Kind | What it's sung to |
|-|-|-|
| `^A` | accented | One stressed syllable. |
| `B` | plain | One syllable of any kind. |
| `(G)` | spare | One syllable if there's one over. Otherwise it's left out. It gets its syllable before a later slurred note does, unless that note would then join it. |
| `~G` | slurred | One syllable if there is one. Otherwise it joins the syllable before. |

### The flex and the intonation

A flex is a short extra closing, where the choir stops for breath in a long first half. An
intonation is a few opening notes that lead up to the reciting note. This verse has both:

       G  A                               ^C ~A
    1  Be-cause he hath set his love up-| on me, †
                                          ^D  C  ~C
                    therefore will I de-| liv-er him *
                                          B   C   ^A~G
                                 I will | set him up.

One `†` between the words of a first half divides it into two lines. The first is pointed to the
chant's flex, and the second to the first half's closing. Each has its own bar, hand marks and flag.
Type the `†`, or press `f` on the word before it, which removes any other in that half. Hyphened
parts count as one word there, and `f` on the word that has the `†` lifts it. Your marks stay on
their words either way. A pasted line that ends in `†` runs on into the next.

Any other `†` (at either end, more than one, or in a second half) leaves its half undivided and
flagged. A flex line is also flagged under a chant that has no flex.

An intoned verse begins with the chant's intonation, a note to a syllable whatever the stress. It's
sung only before the bar of the verse's first line. If there are too few syllables there, it's left
out whole, with no flag. A flagged line gets none, and an unfamiliar word that it reaches before the
bar flags the line. What you choose with `o` is saved, and outlasts a change of chant.

| Tone | Intonation | Flex |
|-|-|-|
| 8G | `G A` | `^C (A) (A) ~A` |
| 1g, 6 | `F GA` | `^A (G) (G) ~G` |
| 2 | `C D` | `^F (D) (D) ~D` |
| 5 | `F A` | `^C (A) (A) ~A` |
| 7a | `CB CD` | `^D (C) (C) ~C` |

Your own chants have a field for each, which may be blank, and `--borrow` copies them. An intonation
has only plain notes, and a flex is a closing with no reciting note. The sheet's heading adds the
intonation while `o` is on, and the flex if a verse has one.

An older file opens with no verse intoned. Its built-in tone gains both parts, and its own chants
have neither.

## Marking a refrain once

Place your bar and accents in one line, and press `m` to copy them to its repeats in this psalm,
earlier or later. It works from a flagged line too, and it's one step for undo.

A repeat has the same words in the same order, whatever their capitals and the punctuation around
them, but "peo-ple" isn't "people". It also has the same place in its verse: a flex line, the line
before the `*`, or a second half.

Each mark goes on the same letter of the same word, and the repeat's other hand marks are removed.
The desk says how many lines changed, and how many marks went, if any did. Proposed marks aren't
copied, nor are syllables or stresses that you set in one place. The copies are your own marks from
then on, so a later change to one line leaves the others alone.

If the line has no hand mark or no repeat, or its repeats already match, `m` says which and changes
nothing.

## Typing and pasting

Enter ends a verse, and after a new verse it opens a box for the next. A paste with a line break
adds its verses, as one step for undo, and opens an empty box after the last of them. A paste while
nothing is being typed is left out, with a notice.

A familiar word may be typed with hyphens between its syllables, as in "no-thing" or "sal-va-tion".
Each part then takes its syllable's stress, and `w` sets the whole word's. There must be just one
part for each syllable, and all the joined parts must spell one word. Otherwise they're separate
words, as in "loving-kindness". So "sal-vation" is flagged for "vation", and "good-for-no-thing" is
accented on "thing" until you correct it.

In a box, Alt-B, Alt-F and Alt with Left or Right move by a word, and Alt-D and Alt-Backspace erase
one. Otherwise Alt with a key does nothing, except that it declines to replace a sheet, as any key
but `y` does. A terminal sends Alt-D as Esc and `d`. So a key that follows Esc within 50 ms is taken
as Alt with that key, and Alt-Esc can't be told from Esc pressed twice.

## If the file changes

If another program changes the file of a psalm that you've changed, the desk leaves that file alone.
When it ends, it puts your psalm in a rescued file and says where. A removed file is written again.
If you only looked at the psalm, the desk writes nothing.

## Known limits

- "Learned" and "cursed" are one syllable, with no flag. So are "axes" and "crooked", once "axe" and
  "crook" are taught.
- "Some-thing" and a pasted `no- | thing` are accented on their last parts.
- Pressing `f` on "Lord" in `Lord—“Thou` leaves the quote before the `†`.
- In a numbered paste, an unnumbered line with no `*` joins the verse above.
- Ctrl-C keeps an edit that's under way.
- `--borrow` can repoint a finished psalm with no notice or undo, and it skips a chant whose name is
  taken.
- A mark stays on its letter when its word is taught, so it may end up on another syllable.
- A small window can hide the chosen line's words, or the chant form's reason for a refusal.

## What's proved, and what's tested

A rule that's proved has been shown to hold for every input, by `stet prove`. One that's only tested
has held for the examples and generated inputs that `stet test --scripts` tries.

### Proved

These rules hold for every line and every chant. The proofs start once your text has been split into
words, and stop before a line is laid out on the screen or the sheet. They don't rule out a crash.

They also trust the desk's idea of a word: its letters, the `†` in it, which spellings are the same
word, and how a word that you haven't taught is said. So "stressed" means stressed as the desk reads
the word. If it reads a word wrongly, an accent can fall on the wrong syllable with no flag.

Words and syllables:

- A first half is two lines just when it has one `†`, between its words, and it's divided there.
  The two have all of its words, in order. No line of the psalm is skipped, repeated or out of turn.
- A line's syllables take in every letter of every word, once and in order.
- A word is divided and stressed as you set it in that place, or else as you taught it, or else as
  the desk knows it. If there's none of those, it's unfamiliar.
- Where hyphened parts spell a familiar word of as many syllables, each is one syllable with that
  syllable's stress. What you set in that place still wins, but not what you taught of a part
  alone. Other parts are read as separate words.

Marks and notes:

- Each of your marks is in the pointing, on the syllable that has its letter. No other mark counts
  as yours, and a flagged line has no other marks and no notes.
- A line that isn't flagged has exactly one bar, and at least one accent. The syllables before the
  bar are recited or intoned, and each one after it has a closing note.
- Those notes are that line's closing, once each and in order, with only spare ones left out. Only a
  slurred note joins another on its syllable. Which spare notes are sung, and when a slurred note
  gets its own syllable, are only tested.
- An accent is only on a syllable that's stressed, or that you accented yourself.
- No other way of fitting the closing would put the bar or an accent later.
- Only an intoned verse's first line has an intonation. If that line isn't flagged and has room
  before its bar, the intonation is sung whole, a note to a syllable from the start. Otherwise it's
  left out. It moves no bar or accent, and changes no note of the closing.

Flags:

- A line is flagged for these causes and no others, and the list of flagged lines misses none:
  - It holds a stray `*`.
  - It holds a stray `†`.
  - It's a flex line, and the chant has no flex.
  - No way of fitting the closing obeys the stresses and your marks, and avoids unfamiliar words.
  - The chant, from a file that was edited by hand, has a slurred note with no note to join.
  - Its intonation reaches an unfamiliar word before the bar.
- A flag names one of the first three causes just when the line has it, and has none above it. If
  the intonation is the only cause, the flag names an unfamiliar word that it reaches.

Changes:

- Choosing or describing a chant changes no word, stress or hand-placed mark, nor which verses are
  intoned.
- `f` changes no word's spelling, no syllables or stresses that you set, and no hand-placed mark.
- `m` changes no word, punctuation, syllable or stress, and leaves the cursor where it is. If the
  chosen line has a hand mark, each of its repeats then has just that line's hand marks, on the same
  letters of the same words. Every other line is as it was. How capitals, punctuation and hyphens
  bear on what counts as a repeat is only tested.

### Only tested

**Reading the words.** Tests check how text is split into verses and words, how a hyphen is told
from a dash, and how a word is spelled from its parts. They check that a word is found in the desk's
list or by its ending, and that a stress that you set with `w` takes effect. The word list and the
tones haven't been checked against a dictionary or a chant book.

**Typing.** After each of many random keys, a model checks the word and letter that each mark is on,
that none went without a warning, and what undo and redo bring back. That includes typing or erasing
a `†`. When both halves of a verse are typed afresh, no mark may return in the other half, or on
another copy of its word. When the box's own undo brings back a text, each mark has to be where it
was then. Other tests check what Alt does with each key, and that no key, click or paste stops the
typing of a verse, but for Esc and Enter.

**The commands.** Tests check that a `†` is found in a word, where `f` puts it, and that `f` leaves
the other punctuation alone. They compare `m` with a plain model on generated psalms, to see that it
overlooks capitals and tells a word in parts from two words. They also check what `m` says, the
marks that it counts as removed and its step for undo. The steps of `o` and the dialogs are tested
by examples.

**The sheet and the screen.** Generated psalms, with hand marks, taught words, flexes, intonations
and their own chants, are read back from the sheet, and from a screen of 13 to 120 columns. Each
syllable has to be there once and in order, under its own notes, along with each bar and flag. That
reading ignores spaces, hyphens and colors. The sheet's heading is only tested too, and so is the
reason that a flag gives, beyond those above.

**Files.** Saving is tested with failing disks, with two desks on one file, and with a file that's
replaced, emptied or removed while it's open. It's also tested with edits that Ctrl-C, a hangup or a
kill cuts short. Other tests open older files, borrow from another psalm, and check that `p` asks
before it replaces a sheet that isn't this desk's.

### Checked at run time

A mark lies inside its word, and each half of a chant has an accented note, as does its flex if it
has one. A file that breaks either rule is refused.
