// Writes a reading as words.txt does.
fn written(spelling: Str, reading: Reading) -> Text {
  subject = Word { spelling }
  parts = subject.syllables(reading).map(syllable => {
    text = subject.syllable_text(syllable.span)
    if syllable.stress is :stressed { unicode.upper(text) } else { text }
  })

  parts.join("-")
}

fn said(spelling: Str, taught: Readings = Map()) -> Text? {
  written(spelling, try reading_of(Word { spelling }, taught))
}

test "no word is listed twice" { expect built_in.size == entries.words().count() }

test "listed words and their regular forms are familiar" {
  forms = """
    the LORD sal-VA-tion EV-er-LAST-ing BLESS-ed LORD'S WA-ters PRAIS-es VOIC-es BRANCH-es GOES
    LOVED TRUST-ed HAT-ed MAK-eth re-STOR-eth GO-ing SEE-ing RIGHT-eous-ness SURE-ly FAITH-ful
    TREM-bling TROU-bled RUL-eth FOR-est THING
    """
  for form in forms.words() { expect said(form.lower_ascii().replace("-", "")) == form }
}

test "other words aren't guessed at" {
  expect said(each("Melchizedek", "ass", "ing", "s", "Dóminus", "42")) is none
}

test "a taught word wins over a listed one, and a word's own reading wins over both" {
  taught: Readings =
    Map.of_pairs([("blessed", Reading { stresses: [0] }), parse_entry("PEL-i-can")])
  expect said("blessed", taught) == "BLESSED"
  expect said("pelicans", taught) == "PEL-i-cans"

  own = Reading { breaks: [4] }
  expect reading_of(Word { spelling: "blessed", own_reading: own }, taught) == own
}

test "a guess has a syllable for each group of vowels" {
  expect written("dóminus", guess(Word { spelling: "dóminus" })) == "DÓ-mi-nus"
  expect written("42", guess(Word { spelling: "42" })) == "42"
}

test "an ending doesn't give a taught word a syllable that nobody sings" {
  taught: Readings = Map.of(["JES-se", "RE-ge", "PA-tri-arch"], entry => parse_entry(entry))
  form = each("JES-se's", "RE-ges", "PA-tri-archs")
  expect said(form.lower_ascii().replace("-", ""), taught) == form
}

fn has_vowel(syllable: Str) -> Bool { syllable.lower_ascii().bytes.any(byte => "aeiouy".has(byte)) }

// Tries each ending on a word that's written as in words.txt, with and without the word's last e.
fn check_forms(entry: Str, taught: Readings, is_hissed: Bool) {
  (stem, _) = parse_entry(entry)
  for (ending, _) in endings {
    for base in [stem[..], stem.trim_suffix("e")] {
      form = said("{base}{ending}", taught) else continue
      for syllable in form.split('-') {
        expect has_vowel(syllable) or (syllable == "'s" and is_hissed)
      }
    }
  }
}

test "each syllable of a listed word's forms has a vowel, but for the one in \"prince's\"" {
  for entry in entries.words() { check_forms(entry, Map(), is_hissed: true) }
}

// How a taught word may end. `is_hissed` is whether its last sound is like that of s or sh.
table Coda    | text: Str | is_hissed: Bool {
  open        | "ra"      | false
  closed      | "ram"     | false
  silent_e    | "rame"    | false
  silent_te   | "rate"    | false
  silent_se   | "rose"    | true
  silent_ge   | "rage"    | true
  sounded_se  | "se"      | false
  sounded_ce  | "ce"      | false
  sounded_ge  | "ge"      | false
  sounded_te  | "te"      | false
  syllabic_le | "ble"     | false
  syllabic_re | "tre"     | false
  hard_ch     | "lech"    | false
  s           | "nas"     | true
  sh          | "shish"   | true
}

test "however a taught word ends, its forms have only syllables that are sung" {
  coda = each(Coda.all)
  entry = "{each("JO", "a-BI")}-{coda.text}"
  taught: Readings = Map.of_pairs([parse_entry(entry)])
  check_forms(entry, taught, coda.is_hissed)

  stem = parse_entry(entry).0
  if coda.is_hissed {
    expect said("{stem}'s", taught) == "{entry}-'s"
  } else {
    expect said("{stem}s", taught) == "{entry}s"
  }
}
