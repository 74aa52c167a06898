import ./chant { Pattern }
import ./word { Mark, MarkKind, Reading }
import ./testing/samples

fn sing_words(words: [Word], closing: Str) -> Text {
  line = point(syllables_of(words, Map()), Pattern.parse("C: {closing}").closing)
  samples.transcribe(words, line)
}

fn sing(text: Str, closing: Str = "B C ^A (E) (F) ~G") -> Text {
  sing_words(word.parse_words(text), closing)
}

test "spare and slurred notes adapt to what follows the last stress" {
  expect sing("I shall not want") == "I | shall=B not=C want=^A~G"
  expect sing("can I lack nothing") == "can | I=B lack=C noth=^A ing=~G"
  expect sing("paths of righteousness") == "| paths=B of=C right=^A eous=E ness=~G"
  expect sing("he shall deliver thee") == "he | shall=B de=C liv=^A er=E thee=~G"
  expect sing("and thy countenance is") == "| and=B thy=C coun=^A te=E nance=F is=~G"
}

test "a spare note gets its syllable before a later slurred one, unless that would join it" {
  expect sing("righteousness", "^A (G) F ~E") == "| right=^A eous=G ness=F~E"
  expect sing("nothing", "^A (G) ~E") == "| noth=^A ing=~E"
}

test "a closing with two accents takes the last two stresses" {
  expect sing("the strength of our salvation", "^D (B) (B) ~B ^C (A) ~A")
    == "the | strength=^D of=B our=B sal=~B va=^C tion=~A"
}

test "an unfamiliar word matters only where the closing reaches it" {
  expect sing("Melchizedek is the king") == "Melchizedek | is=B the=C king=^A~G"
  expect sing("the word of Melchizedek.") == `! "Melchizedek" needs its syllables and stresses`
}

test "a flag says why the line doesn't fit" {
  expect sing("") == "! half of the verse is missing: put * between its halves"
  expect sing("Praise him") == "! too short: the closing needs 3 syllables"
  expect sing("Praise him for it") == "! the stresses don't fit this chant"

  var words = word.parse_words("I shall not want")
  words[0].marks.push(Mark { kind: :accent, letter: 0 })
  expect sing_words(words, "B ^A ~G") == "! the hand-placed marks don't fit this chant"
}

test "a soft hyphen doesn't make a stressed word of an unstressed syllable" {
  expect sing("can I lack no\u{ad}thing") == "can | I=B lack=C noth=^A ing=~G"
}

test "a flag doesn't blame an unfamiliar word for a bar that comes after it" {
  var words = word.parse_words("Melchizedek is the king")
  words[3].marks.push(Mark { kind: :bar, letter: 0 })
  expect sing_words(words, "B C ^A (G) (G) ~G") == "! the hand-placed marks don't fit this chant"
}

// Every way to say a word in up to four syllables of one letter. No tone needs more than three.
fn short_readings() -> List<Reading> {
  var readings = List<Reading>()
  for count in 1..=4 {
    letters = List.filled_by(count, at => Size(at))
    for bits in 0..1 << count {
      readings.push(Reading {
        breaks: letters[1..],
        stresses: letters.filter(at => (bits >> at) & 1 == 1),
      })
    }
  }

  readings
}

type Familiar = the | king | mercy
type Tail = List<(Familiar, MarkKind?)> where it.size <= 6

test "a flag asks for a word to be taught just when some reading of it would make the line fit" (
  tail: Tail,
  tone: u8,
  side: chant.Side,
) {
  var words = [Word { spelling: "Ogah" }] + tail.map(((familiar, kind)) => Word {
    spelling: familiar.name,
    marks: if kind is some(placed) { [Mark { kind: placed, letter: 0 }] } else { [] },
  })

  closing = chant.tones[tone % chant.tones.size].pattern(side).closing
  flag = point(syllables_of(words, Map()), closing).flag else return

  would_help = short_readings().any(reading => {
    words[0].own_reading = reading
    point(syllables_of(words, Map()), closing).flag is none
  })

  expect (flag == :unfamiliar(0)) == would_help
  expect flag is not :too_short(_)
}
