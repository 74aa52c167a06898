# Psalm Pointing Desk

A full-screen editor that marks where each half of a psalm verse leaves its reciting note. It works
back from the last stresses to fit a chant, proposes marks as you type, keeps the ones that you place
yourself, and prints a sheet with the closings aligned:

                        ^D   ~C
    1  The Lord is my | shep-herd; *
                        B C    ^A   ~G
        therefore can | I lack noth-ing.

## Running it

    stet build                            # writes tmp/main
    tmp/main 23.json                      # edits a psalm, new or old, and saves as you go
    tmp/main 23.json --print              # writes its sheet to standard output
    tmp/main 24.json --borrow 23.json     # starts with the words and chants that you taught 23

In a new psalm, type `The Lord is my shepherd; * therefore can I lack nothing.` and press Enter. Go
on with the next verse, or paste a whole psalm. Esc stops typing, and then these keys work:

| Key | What it does |
|-|-|
| arrows | Choose a line, and a syllable in it. |
| `a` `i` `e` `d` | Add a verse after this one, insert one before it, edit it or delete it. |
| `\|` `^` `x` | Place or lift your own bar or accent, or lift all your marks in the line. |
| `w` | Set a word's syllable breaks and stresses, everywhere or only here. |
| `c` | Choose a chant, or describe your own. |
| `n` | Go to the next flagged line. |
| `t` `p` | Set the title. Write the sheet to 23.sheet.txt, in the working folder. |
| `u` `r` `?` `q` | Undo, redo, help and quit. |

The desk knows about a thousand of the English Psalter's words, with their regular endings, and six
Gregorian tones. Describe each half of a chant as its reciting note, a colon and its closing, such
as `C: B C ^A (G) ~G`:

| Note | Kind | What it's sung to |
|-|-|-|
| `^A` | accented | One stressed syllable. |
| `B` | plain | One syllable of any kind. |
| `(G)` | spare | One syllable if there's one over. Otherwise it's left out. |
| `~G` | slurred | One syllable if there is one. Otherwise it joins the syllable before. |

## What's proved, and what's tested

Given a line's syllables and stresses, it's proved for every chant that:

- Its pointing has each syllable once, in order. Unless it's flagged, it has no second bar, the
  syllables before the bar are recited, and each one after it has a closing note.
- An accent is only on a syllable that's stressed, or that you accented yourself.
- It's flagged exactly when there's no way to fit the closing that obeys your marks and avoids
  unfamiliar words. Otherwise no such way would put the bar later.
- Each of your marks is in the pointing, and a flagged line has no others.

It's also proved that dividing a word puts each letter in one syllable and each mark on a syllable,
and that choosing or describing a chant changes no word, stress or hand-placed mark.

The rest is only tested: splitting text into words, looking up their stresses, which pitch each
syllable is shown with, carrying marks through an edit, undo, the keys, the screen, the sheet, and
saving, with failing disks and two desks on one file. The word list and the tones haven't been
checked against a dictionary or a chant book. That a mark lies inside its word is checked at run
time.
