import ./word { Mark }
import ./testing/samples

test "verses count on from a typed number" {
  numbered = samples.psalm_of(["a", "b", "105 c", "d"])
  expect List.filled_by(4, at => numbered.verse_number(at)) == [1, 2, 105, 106]
}

test "a psalm reads back as it was saved" (any_psalm: Psalm) {
  expect Psalm.from_json(any_psalm.to_json()) == any_psalm
}

test "a file is refused if it's something else, or has a mark that no syllable could show" {
  saved = samples.marked_shepherd().to_json()
  expect Psalm.from_json(saved) == samples.marked_shepherd()
  expect Psalm.from_json(saved.replace(`"letter":0`, `"letter":8`)) fails json.Error { .. }
  expect Psalm.from_json(saved.replace("accented", "plain")) fails json.Error { .. }
  expect Psalm.from_json(each("", `{}`, "The Lord is my shepherd")) fails json.Error { .. }
}

test "a line is flagged, and loses no note, if a file's chant has nothing to slur from" {
  opened = Psalm.from_json(samples.shepherd().to_json().replace("plain", "slurred"))
  expect opened.line(LineId { role: :first }).flag is none
  expect opened.line(LineId { role: :second }).flag?.message([])
    == "this chant has a slurred note with no note to join"
}

test "a hyphen doesn't move a familiar word's accent" {
  source = samples.psalm_of(["The Lord is my shep-herd; * therefore can I lack no-thing."])
  expect samples.singing(source, :first) == "The Lord is my | shep-=^D herd;=~C"
  expect samples.singing(source, :second) == "there fore can | I=B lack=C no-=^A thing.=~G"
  expect samples.sing("he is my sal-va-tion") == "he is | my=B sal-=C va-=^A tion=~G"
}

test "a hand-placed accent is obeyed on a part of a word" {
  var source = samples.psalm_of(["O praise the Lord * that destroyeth in the noon-day."])
  expect samples.singing(source) == "that de stroy eth | in=B the=C noon-=^A day.=~G"

  source.verses[0].edit_value(each => each.second[5].place_mark(Mark { kind: :accent, letter: 0 }))
  expect samples.singing(source) == "that de stroy eth in | the=B noon-=C day.=^A~G"
}

test "other hyphened parts are separate words" {
  expect samples.sing("for his loving-kindness.") == "for his | lov=B ing-=C kind=^A ness.=~G"
  expect samples.sing("he is my sal-vation.") == `! "vation" needs its syllables and stresses`
}

test "a file is refused if its flex has no accent" {
  saved = samples.shepherd().to_json()
  expect Psalm.from_json(
    saved.replace(`"flex":[{"kind":"accented"`, `"flex":[{"kind":"plain"`)
  ) fails json.Error { .. }
}
