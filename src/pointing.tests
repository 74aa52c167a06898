import ./chant { Pattern }
import ./word { Mark }

// Returns each syllable with its closing notes, or else the line's flag.
fn singing(words: [Word], closing: Str) -> Text {
  line = point(syllables_of(words, Map()), Pattern.parse("C: {closing}").closing)
  if line.flag is some(flag) { return flag.message(words) }

  parts = line.syllables.map(pointed => {
    text = words[pointed.syllable.word_index].syllable_text(pointed.syllable.span)
    text.trim() + pointed.notes.map(note => "={note.pitch}").join("")
  })

  parts.join(" ")
}

fn sing(text: Str, closing: Str = "B C ^A (E) (F) ~G") -> Text {
  singing(word.parse_words(text), closing)
}

test "spare and slurred notes adapt to what follows the last stress" {
  expect sing("I shall not want") == "I shall=B not=C want=A=G"
  expect sing("can I lack nothing") == "can I=B lack=C noth=A ing=G"
  expect sing("paths of righteousness") == "paths=B of=C right=A eous=E ness=G"
  expect sing("he shall deliver thee") == "he shall=B de=C liv=A er=E thee=G"
  expect sing("and thy countenance is") == "and=B thy=C coun=A te=E nance=F is=G"
}

test "a closing with two accents takes the last two stresses" {
  expect sing("the strength of our salvation", "^D (B) (B) ~B ^C (A) ~A")
    == "the strength=D of=B our=B sal=B va=C tion=A"
}

test "an unfamiliar word matters only where the closing reaches it" {
  expect sing("Melchizedek is the king") == "Melchizedek is=B the=C king=A=G"
  expect sing("the word of Melchizedek.") == `"Melchizedek" needs its syllables and stresses`
}

test "a flag says why the line doesn't fit" {
  expect sing("") == "half of the verse is missing: put * between its halves"
  expect sing("Praise him") == "too short: the closing needs 3 syllables"
  expect sing("Praise him for it") == "the stresses don't fit this chant"

  var words = word.parse_words("I shall not want")
  words[0].marks.push(Mark { kind: :accent, letter: 0 })
  expect singing(words, "B ^A ~G") == "the hand-placed marks don't fit this chant"
}

test "a soft hyphen doesn't make a stressed word of an unstressed syllable" {
  expect sing("can I lack no\u{ad}thing") == "can I=B lack=C noth=A ing=G"
}

test "a flag doesn't blame an unfamiliar word for a bar that comes after it" {
  var words = word.parse_words("Melchizedek is the king")
  words[3].marks.push(Mark { kind: :bar, letter: 0 })
  expect singing(words, "B C ^A (G) (G) ~G") == "the hand-placed marks don't fit this chant"
}
