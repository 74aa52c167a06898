import ./sheet
import ./testing/samples

// Writes a reading as words.txt does.
fn written(spelling: Str, reading: Reading) -> Text {
  subject = Word { spelling }
  parts = subject.syllables(reading).map(syllable => {
    text = subject.syllable_text(syllable.span)
    if syllable.stress is :stressed { unicode.upper(text) } else { text }
  })

  parts.join("-")
}

fn said(spelling: Str, taught: Readings = Map()) -> Text? {
  written(spelling, try reading_of(Word { spelling }, taught))
}

// Takes words that are written as in words.txt.
pub fn taught_as(words: [Str]) -> Readings { Map.of(words, entry => parse_entry(entry)) }

// Each listed word, bare and with each ending but 's.
pub fn listed_forms() -> List<Text> {
  suffixes = [""] + endings.map(each => each.0).filter(each => each != "'s")
  entries.words().list().flat_map(entry => suffixes.map(suffix => parse_entry(entry).0 + suffix))
}

test "no word is listed twice" { expect built_in.size == entries.words().count() }

test "listed words and their regular forms are familiar" {
  forms = """
    the LORD sal-VA-tion EV-er-LAST-ing BLESS-ed LORD'S WA-ters PRAIS-es VOIC-es BRANCH-es GOES
    LOVED TRUST-ed HAT-ed MAK-eth re-STOR-eth GO-ing SEE-ing RIGHT-eous-ness SURE-ly FAITH-ful
    TREM-bling TROU-bled RUL-eth FOR-est THING
    """
  for form in forms.words() { expect said(form.lower_ascii().replace("-", "")) == form }
}

test "other words aren't guessed at" {
  expect said(each("Melchizedek", "ass", "ing", "s", "Dóminus", "42")) is none
}

test "a taught word wins over a listed one, and a word's own reading wins over both" {
  taught: Readings =
    Map.of_pairs([("blessed", Reading { stresses: [0] }), parse_entry("PEL-i-can")])
  expect said("blessed", taught) == "BLESSED"
  expect said("pelicans", taught) == "PEL-i-cans"

  own = Reading { breaks: [4] }
  expect reading_of(Word { spelling: "blessed", own_reading: own }, taught) == own
}

test "a guess has a syllable for each group of vowels" {
  expect written("dóminus", guess(Word { spelling: "dóminus" })) == "DÓ-mi-nus"
  expect written("42", guess(Word { spelling: "42" })) == "42"
}

test "an ending doesn't give a taught word a syllable that nobody sings" {
  taught = taught_as(["JES-se", "RE-ge", "PA-tri-arch"])
  form = each("JES-se's", "RE-ges", "PA-tri-archs")
  expect said(form.lower_ascii().replace("-", ""), taught) == form
}

fn has_vowel(syllable: Str) -> Bool { syllable.lower_ascii().bytes.any(byte => "aeiouy".has(byte)) }

// Tries each ending on a word that's written as in words.txt, with and without the word's last e.
fn check_forms(entry: Str, taught: Readings, is_hissed: Bool) {
  (stem, _) = parse_entry(entry)
  for (ending, _) in endings {
    for base in [stem[..], stem.trim_suffix("e")] {
      form = said("{base}{ending}", taught) else continue
      for syllable in form.split('-') {
        expect has_vowel(syllable) or (syllable == "'s" and is_hissed)
      }
    }
  }
}

test "each syllable of a listed word's forms has a vowel, but for the one in \"prince's\"" {
  for entry in entries.words() { check_forms(entry, Map(), is_hissed: true) }
}

// How a taught word may end. `is_hissed` is whether its last sound is like that of s or sh.
table Coda    | text: Str | is_hissed: Bool {
  open        | "ra"      | false
  closed      | "ram"     | false
  silent_e    | "rame"    | false
  silent_te   | "rate"    | false
  silent_se   | "rose"    | true
  silent_ge   | "rage"    | true
  sounded_se  | "se"      | false
  sounded_ce  | "ce"      | false
  sounded_ge  | "ge"      | false
  sounded_te  | "te"      | false
  syllabic_le | "ble"     | false
  syllabic_re | "tre"     | false
  hard_ch     | "lech"    | false
  s           | "nas"     | true
  sh          | "shish"   | true
}

test "however a taught word ends, its forms have only syllables that are sung" {
  coda = each(Coda.all)
  entry = "{each("JO", "a-BI")}-{coda.text}"
  taught = taught_as([entry])
  check_forms(entry, taught, coda.is_hissed)

  stem = parse_entry(entry).0
  if coda.is_hissed {
    expect said("{stem}'s", taught) == "{entry}-'s"
  } else {
    expect said("{stem}s", taught) == "{entry}s"
  }
}

test "a word whose -ed is always sung is never read with a silent one" {
  forms = """
    A-ged be-LOV-ed BLESS-ed CRAG-ged CROOK-ed DOG-ged HA-tred HUN-dred JAG-ged KIN-dred NA-ked
    RAG-ged RUG-ged SA-cred WICK-ed WRETCH-ed
    """

  // One that's unfamiliar does no harm, since its line is flagged.
  for form in forms.words() {
    if said(parse_entry(form).0) is some(read_as) { expect read_as == form }
  }
}

test "\"presented\" is accented on \"sent\", and \"present\" on \"pres\"" {
  presented = each("presented", "pre-sent-ed")
  pointed = samples.psalm_of([
    "Their gifts they {presented} * the Lord is presenting",
    "The kings shall bring presents * the Lord is present",
  ])

  expect sheet.render(pointed).contains("pre-| sent-ed")
  expect samples.singing(pointed, :first).replace("-", "") == "Their gifts they pre | sent=^D ed=~C"
  expect samples.singing(pointed) == "the Lord | is=B pre=C sent=^A ing=~G"
  expect samples.singing(pointed, :first, 1) == "The kings shall bring | pres=^D ents=~C"
  expect samples.singing(pointed, :second, 1) == "the | Lord=B is=C pres=^A ent=~G"
  expect said("presenteth") == "pre-SENT-eth" and said("presentest") == "pre-SENT-est"
}

test "a word that's stressed later as a verb is never read with its noun's stress in a verb's form" {
  verbs = """
    ab-SENT ab-STRACT ac-CENT ad-DICT al-LY an-NEX at-TRIB-ute com-BAT com-MUNE com-POUND com-PRESS
    con-CERT con-DUCT con-FINE con-FLICT con-SORT con-STRUCT con-TENT con-TEST con-TRACT con-TRAST
    con-VERSE con-VERT con-VICT de-CREASE de-FECT de-SERT di-GEST dis-CHARGE dis-COURSE en-TRANCE
    es-CORT ex-PLOIT ex-PORT ex-TRACT fer-MENT fre-QUENT im-PORT im-PRESS im-PRINT in-CENSE in-CLINE
    in-CREASE in-SULT ob-JECT o-ver-FLOW o-ver-THROW per-FECT per-FUME per-MIT per-VERT pre-SENT
    pro-CEED pro-DUCE pro-GRESS pro-JECT pro-TEST re-BEL re-CORD re-FUSE re-JECT sub-JECT sur-VEY
    sus-PECT tor-MENT trans-FER trans-PORT up-LIFT up-SET
    """

  // One that's unfamiliar does no harm, since its line is flagged. "-est" may be an adjective's.
  var misread = List<Text>()
  for verb in verbs.words() {
    stem = parse_entry(verb).0
    vowel = verb.replace("-", "").find_in(ascii_set("AEIOUY")) else panic("{verb} has no stress")
    for ending in ["ed", "eth", "ing"] {
      form = Word { spelling: stem.trim_suffix("e") + ending }
      reading = reading_of(form, Map()) else continue
      stressed = form.syllables(reading).filter(syllable => syllable.stress is :stressed)
      if not stressed.any(syllable => syllable.span.has(vowel)) {
        misread.push(written(form.spelling, reading))
      }
    }
  }

  expect misread == []
}

test "\"aged\" has two syllables, and \"learned\" one" {
  expect samples.sing("I am wiser than the aged.") == "I am wiser | than=B the=C a=^A ged.=~G"
  expect samples.sing("all that I learned.") == "all | that=B I=C learned.=^A~G"
}
