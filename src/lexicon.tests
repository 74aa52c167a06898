// Writes a reading as words.txt does.
fn written(spelling: Str, reading: Reading) -> Text {
  subject = Word { spelling }
  parts = subject.syllables(reading).map(syllable => {
    text = subject.syllable_text(syllable.span)
    if syllable.stress is :stressed { unicode.upper(text) } else { text }
  })

  parts.join("-")
}

fn said(spelling: Str, taught: Readings = Map()) -> Text? {
  written(spelling, try reading_of(Word { spelling }, taught))
}

test "no word is listed twice" { expect built_in.size == entries.words().count() }

test "listed words and their regular forms are familiar" {
  forms = """
    the LORD sal-VA-tion EV-er-LAST-ing BLESS-ed LORD'S WA-ters PRAIS-es VOIC-es BRANCH-es GOES
    LOVED TRUST-ed HAT-ed MAK-eth re-STOR-eth GO-ing SEE-ing RIGHT-eous-ness SURE-ly FAITH-ful
    TREM-bling TROU-bled RUL-eth FOR-est THING
    """
  for form in forms.words() { expect said(form.lower_ascii().replace("-", "")) == form }
}

test "other words aren't guessed at" {
  expect said(each("Melchizedek", "ass", "ing", "s", "Dóminus", "42")) is none
}

test "a taught word wins over a listed one, and a word's own reading wins over both" {
  taught: Readings =
    Map.of_pairs([("blessed", Reading { stresses: [0] }), parse_entry("PEL-i-can")])
  expect said("blessed", taught) == "BLESSED"
  expect said("pelicans", taught) == "PEL-i-cans"

  own = Reading { breaks: [4] }
  expect reading_of(Word { spelling: "blessed", own_reading: own }, taught) == own
}

test "a guess has a syllable for each group of vowels" {
  expect written("dóminus", guess(Word { spelling: "dóminus" })) == "DÓ-mi-nus"
  expect written("42", guess(Word { spelling: "42" })) == "42"
}

test "an ending doesn't give a taught word a syllable that nobody sings" {
  taught: Readings = Map.of(["JES-se", "RE-ge", "PA-tri-arch"], entry => parse_entry(entry))
  form = each("JES-se's", "RE-ges", "PA-tri-archs")
  expect said(form.lower_ascii().replace("-", ""), taught) == form
}
