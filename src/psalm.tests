import ./word { Mark }
import ./testing/drawn { DrawnPsalm }
import ./testing/samples

test "verses count on from a typed number" {
  numbered = samples.psalm_of(["a", "b", "105 c", "d"])
  expect List.filled_by(4, at => numbered.verse_number(at)) == [1, 2, 105, 106]
}

test "a psalm reads back as it was saved" (any_psalm: Psalm) {
  expect Psalm.from_json(any_psalm.to_json()) == any_psalm
}

test "a file is refused if it's something else, or has a mark that no syllable could show" {
  saved = samples.marked_shepherd().to_json()
  expect Psalm.from_json(saved) == samples.marked_shepherd()
  expect Psalm.from_json(saved.replace(`"letter":0`, `"letter":8`)) fails json.Error { .. }
  expect Psalm.from_json(saved.replace("accented", "plain")) fails json.Error { .. }
  expect Psalm.from_json(each("", `{}`, "The Lord is my shepherd")) fails json.Error { .. }
}

test "a line is flagged, and loses no note, if a file's chant has nothing to slur from" {
  opened = Psalm.from_json(samples.shepherd().to_json().replace("plain", "slurred"))
  expect opened.line(LineId { role: :first }).flag is none
  expect opened.line(LineId { role: :second }).flag?.message([])
    == "this chant has a slurred note with no note to join"
}

test "a hyphen doesn't move a familiar word's accent" {
  source = samples.psalm_of(["The Lord is my shep-herd; * therefore can I lack no-thing."])
  expect samples.singing(source, :first) == "The Lord is my | shep-=^D herd;=~C"
  expect samples.singing(source, :second) == "there fore can | I=B lack=C no-=^A thing.=~G"
  expect samples.sing("he is my sal-va-tion") == "he is | my=B sal-=C va-=^A tion=~G"
}

test "a hand-placed accent is obeyed on a part of a word" {
  var source = samples.psalm_of(["O praise the Lord * that destroyeth in the noon-day."])
  expect samples.singing(source) == "that de stroy eth | in=B the=C noon-=^A day.=~G"

  source.verses[0].edit_value(each => each.second[5].place_mark(Mark { kind: :accent, letter: 0 }))
  expect samples.singing(source) == "that de stroy eth in | the=B noon-=C day.=^A~G"
}

test "other hyphened parts are separate words" {
  expect samples.sing("for his loving-kindness.") == "for his | lov=B ing-=C kind=^A ness.=~G"
  expect samples.sing("he is my sal-vation.") == `! "vation" needs its syllables and stresses`
}

const stray_star = "! a verse has only one *, so remove this one or begin another verse"

test "a second star flags its half, and leaves the other pointed" {
  source = samples.psalm_of(["Praise the Lord * O my soul * praise his holy name."])
  expect samples.singing(source, :first) == "Praise the | Lord=^D~C"
  expect samples.singing(source, :second) == stray_star
  expect samples.sing("O my soul, praise his holy name.")
    == "O my soul, praise his | ho=B ly=C name.=^A~G"
}

test "wherever a second star is typed, it's flagged" {
  typed = "12 (O praise) the Lord * “no-thing” is, like him."
  at = each(0..=word.letters(typed).size)
  letters = word.letters(typed)
  source = samples.psalm_of(["{letters[..at].join("")}{each("*", " * ")}{letters[at..].join("")}"])
  expect samples.singing(source) == stray_star
  expect samples.sing(each("*", "* *", "… *")) == stray_star
}

test "a stray star is the reason that's given, whatever else is wrong with its line" (
  drawn_psalm: DrawnPsalm,
  position: u8,
) {
  var source = drawn_psalm.build()
  for role in Role.all {
    if source.verses.is_empty() or source.words(LineId { role }).is_empty() { continue }
    source.verses[0].edit_value(each => {
      edit words = each.line(role)
      words[position % words.size].after.add("*")
    })

    expect samples.singing(source, role) == stray_star
  }
}

test "\"aged\" has two syllables, and \"learned\" one" {
  expect samples.sing("I am wiser than the aged.") == "I am wiser | than=B the=C a=^A ged.=~G"
  expect samples.sing("all that I learned.") == "all | that=B I=C learned.=^A~G"
}

test "a file is refused if its flex has no accent" {
  saved = samples.shepherd().to_json()
  expect Psalm.from_json(
    saved.replace(`"flex":[{"kind":"accented"`, `"flex":[{"kind":"plain"`)
  ) fails json.Error { .. }
}

fn roles(source: Psalm) -> List<Role> { source.line_ids().map(id => id.role) }

test "a † divides a first half into two lines, however it's spaced" {
  source = samples.psalm_of([samples.wings.replace(", † ", each(", † ", ",† ", ", †", ",†"))])
  expect roles(source) == [:flex, :first, :second]
  expect samples.singing(source, :flex) == "He shall de fend thee un der his | wings,=^C~A"
  expect samples.singing(source, :first) == "and thou shalt be safe un der his | feath=^D ers=~C"
  expect samples.singing(source) == samples.sing(samples.wings.cut('*').1 else "")
}

const stray_dagger = "! a verse may have one †, and only between the words of its first half"

test "any other † leaves its half undivided, and flags only that half" {
  both = samples.psalm_of([
    "Praise the Lord † O my soul † and all that is within me * praise † his holy name.",
  ])
  expect roles(both) == [:first, :second]
  expect samples.singing(both, each(:first, :second)) == stray_dagger

  first = each("† Praise the Lord", "Praise the Lord †", "Praise †† the Lord", "†", "12 † Praise")
  source = samples.psalm_of(["{first} * O my soul."])
  expect roles(source) == [:first, :second] and samples.singing(source, :first) == stray_dagger
  expect samples.singing(source) == "| O=B my=C soul.=^A~G"
}

test "a stray † doesn't undo the other half's flex, and only a stray star is an earlier reason" {
  source = samples.psalm_of(["Praise the Lord † O my soul * O † Melchizedek"])
  expect source.flagged() == [LineId { role: :second }] and roles(source).size == 3
  expect samples.singing(source) == stray_dagger
  expect samples.sing("O my † soul * praise him") == stray_star
}

test "under a chant with no flex, only the flex line is flagged" {
  var source = samples.psalm_of([samples.wings])
  source.choose_chant(Chant { ..source.chant, flex: [] })
  expect source.flagged() == [LineId { role: :flex }]
  expect samples.singing(source, :flex) == "! this chant has no flex"
}
