import ./chant { Pattern }

// In `line`, / is a stressed syllable, . is an unstressed one and ? is a word that isn't known.
// Before one of those, | is a hand-placed bar and ^ is a hand-placed accent.
fn fitted(line: Str, closing: Str) -> List<Size>? {
  syllables = line.words().map(sign => Syllable {
    stress: if sign.has('/') { :stressed } else if sign.has('.') { :unstressed } else { :unknown },
    has_hand_bar: sign.has('|'),
    has_hand_accent: sign.has('^'),
  })

  latest(syllables, Pattern.parse("C: {closing}").closing)
}

test "the accent goes to the last stress, and a spare note is used only if it's needed" {
  expect fitted("/ . / .", "^D (C) C") == [2, 3, 3, 4]
  expect fitted("/ . / . .", "^D (C) C") == [2, 3, 4, 5]
  expect fitted("/ . . / .", "B C ^A (G) G") == [1, 2, 3, 4, 4, 5]
}

test "a final stress takes the accent only if the last note can be slurred" {
  expect fitted("/ . /", "^D (C) ~C") == [2, 3, 3, 3]
  expect fitted("/ . /", "^D (C) C") == [0, 1, 2, 3]
}

test "the last stress is passed over if that's the only way to place an earlier accent" {
  expect fitted("/ . / /", "^D C ^B ~A") == [0, 1, 2, 3, 4]
}

test "nothing fits a line that is too short, or has no stress in reach" {
  expect fitted(each("", "/", "/ .", ". . .", ". / . . ."), "B ^D (C) C") is none
}

test "an unknown word may be recited, but no closing note takes it" {
  expect fitted("? / .", "^D C") == [1, 2, 3]
  expect fitted(each("/ ?", "? .", "^? ."), "^D C") is none
}

test "hand marks move the closing" {
  expect fitted("/ ^. / .", "^D (C) C") == [1, 2, 3, 4]
  expect fitted("|/ . /", "^D (C) ~C") == [0, 1, 2, 3]
}

test "hand marks that the closing can't obey aren't ignored" {
  expect fitted(each("^/ . . / .", "|. / .", "^/ ^/ .", "|/ |/ ."), "^D (C) C") is none
}
