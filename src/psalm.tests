import ./testing/samples

test "verses count on from a typed number" {
  numbered = samples.psalm_of(["a", "b", "105 c", "d"])
  expect List.filled_by(4, at => numbered.verse_number(at)) == [1, 2, 105, 106]
}

test "a psalm reads back as it was saved" (any_psalm: Psalm) {
  expect Psalm.from_json(any_psalm.to_json()) == any_psalm
}

test "a file is refused if it's something else, or has a mark that no syllable could show" {
  saved = samples.marked_shepherd().to_json()
  expect Psalm.from_json(saved) == samples.marked_shepherd()
  expect Psalm.from_json(saved.replace(`"letter":0`, `"letter":8`)) fails json.Error { .. }
  expect Psalm.from_json(saved.replace("accented", "plain")) fails json.Error { .. }
  expect Psalm.from_json(each("", `{}`, "The Lord is my shepherd")) fails json.Error { .. }
}

test "a line is flagged, and loses no note, if a file's chant has nothing to slur from" {
  opened = Psalm.from_json(samples.shepherd().to_json().replace("plain", "slurred"))
  expect opened.line(LineId { role: :first }).flag is none
  expect opened.line(LineId { role: :second }).flag?.message([])
    == "this chant has a slurred note with no note to join"
}

test "a file is refused if its flex has no accent" {
  saved = samples.shepherd().to_json()
  expect Psalm.from_json(
    saved.replace(`"flex":[{"kind":"accented"`, `"flex":[{"kind":"plain"`)
  ) fails json.Error { .. }
}
