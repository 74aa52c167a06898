// Words that are typed in parts. lesson.tests has how they're taught.
import ./pointing
import ./word { Mark, Stress }
import ./testing/driver { Desk }
import ./testing/samples

test "a hyphen doesn't move a familiar word's accent" {
  source = samples.psalm_of(["The Lord is my shep-herd; * therefore can I lack no-thing."])
  expect samples.singing(source, :first) == "The Lord is my | shep-=^D herd;=~C"
  expect samples.singing(source, :second) == "there fore can | I=B lack=C no-=^A thing.=~G"
  expect samples.sing("he is my sal-va-tion") == "he is | my=B sal-=C va-=^A tion=~G"
}

test "a hand-placed accent is obeyed on a part of a word" {
  var source = samples.psalm_of(["O praise the Lord * that destroyeth in the noon-day."])
  expect samples.singing(source) == "that de stroy eth | in=B the=C noon-=^A day.=~G"

  source.verses[0].edit_value(each => each.second[5].place_mark(Mark { kind: :accent, letter: 0 }))
  expect samples.singing(source) == "that de stroy eth in | the=B noon-=C day.=^A~G"
}

test "other hyphened parts are separate words" {
  expect samples.sing("for his loving-kindness.") == "for his | lov=B ing-=C kind=^A ness.=~G"
  expect samples.sing("he is my sal-vation.") == `! "vation" needs its syllables and stresses`
}

test "a hyphened word is shown and edited as it was typed" {
  typed = "The Lord is my shep-herd; * therefore can I lack no-thing."
  var desk = Desk.new(samples.psalm_of([typed]))
  expect desk.screen.contains("my | shep-herd; *") and desk.screen.contains("| I lack no-thing.")
  desk.press("e")
  expect desk.screen.contains(typed)
}

fn stresses_of(text: Str, taught: Readings) -> List<Stress> {
  pointing.syllables_of(word.parse_words(text), taught).map(syllable => syllable.stress)
}

fn cut_at(spelling: Str, cuts: [Size]) -> List<Text> {
  letters = word.letters(spelling)
  Reading { breaks: cuts }.spans(letters.size).map(span => letters[span.start..span.end].join(""))
}

test "every listed word and form is stressed the same with hyphens between its syllables" {
  for form in lexicon.listed_forms() {
    reading = lexicon.reading_of(Word { spelling: form }, Map()) else continue
    hyphened = cut_at(form, reading.breaks).join("-")
    expect stresses_of(hyphened, Map()) == stresses_of(form, Map())
  }
}

table Sample   | spelling: Str {
  one_syllable | "thing"
  falling      | "Nothing"
  rising       | "UPON"
  long         | "everlasting"
  form         | "trusteth"
  taught       | "Do\u{301}minus"
  taught_form  | "pelicans"
  retaught     | "blessed"
  possessive   | "shepherd’s"
  unfamiliar   | "Melchizedek"
}

table Gap      | text: Str  | is_hyphen: Bool {
  hyphen       | "-"        | true
  typeset      | "\u{2010}" | true
  non_breaking | "\u{2011}" | true
  barred       | "-|"       | true  // An older file may have this.
  dash         | "—"        | false
  typed_dash   | "--"       | false
  spaced       | "- "       | false
  quoted       | "-“"       | false
}

type Cuts = List<u8> where it.size <= 4

test "parts are one word's syllables just when hyphens join them, and their number is right" (
  drawn: List<(Sample, Cuts, Gap)>,
) {
  var taught = lexicon.taught_as(["PEL-i-can", "BLESSED"])
  taught["dóminus"] = Reading { breaks: [2, 4], stresses: [0] }

  var texts = List<Text>(), expected = List<Stress>()
  for (sample, cuts, gap) in drawn {
    // No cut is next to an apostrophe.
    room = word.letters(sample.spelling.trim_suffix("’s")).size
    parts = cut_at(sample.spelling, cuts.map(at => Size(at % room)))
    whole = stresses_of(sample.spelling, taught)
    texts.push("({parts.join(gap.text)})")
    expected.append(
      if gap.is_hyphen and whole.size == parts.size {
        whole
      } else {
        parts.flat_map(part => stresses_of(part, taught))
      }
    )
  }

  expect stresses_of(texts.join(" "), taught) == expected
}
