import ./pointing

fn Verse.toggle_at(edit self, at: Size, kind: MarkKind) {
  @toggle_mark(:first, pointing.syllables_of(@first, Map())[at], kind)
}

fn Verse.marks(self) -> List<Text> {
  (@first + @second).flat_map(
    each => each.marks.map(mark => "{each.spelling} {mark.kind.name} {mark.letter}")
  )
}

test "a star or a prayer book's colon divides a verse" {
  verse = Verse.parse(each("12. Praise him: all*for ever", " 12 Praise him: all  :  for ever "))
  expect verse.number == 12 and verse.first.size == 3 and verse.second.size == 2
  expect verse.text() == "12 Praise him: all * for ever"
  expect Verse.parse("Praise him: all").second.is_empty()
  expect Verse.parse(each("", " ", "*")).is_blank()
}

test "a second bar moves the first, and a second press lifts a mark" {
  var verse = Verse.parse("The Lord is my shepherd")
  verse.toggle_at(1, :bar)
  verse.toggle_at(1, :accent)
  verse.toggle_at(5, :accent)
  verse.toggle_at(5, :bar)
  expect verse.marks() == ["Lord accent 0", "shepherd accent 4", "shepherd bar 4"]

  verse.toggle_at(5, :accent)
  expect verse.marks() == ["Lord accent 0", "shepherd bar 4"]
  verse.clear_marks(:first)
  expect verse.mark_count() == 0
}

test "pasted text is split into verses" {
  expect split_text("a * b\nc\nd *\n  e\n\nf\n* g\n") == ["a * b", "c", "d * e", "f * g"]
  expect split_text("a :\nb\n2 c\nd *\ne\nf\nGlory * be\n\nAmen")
    == ["a : b", "2 c d * e f", "Glory * be", "Amen"]
}

table Piece  | text: Str {
  sing       | "Sing,"
  praise     | "praise"
  number     | "12"
  space      | " "
  star       | "*"
  colon      | " : "
  line_break | "\n"
}

test "however a paste is split, its verses have all of its letters, in order" (
  pieces: List<Piece>,
) {
  pasted = pieces.map(piece => piece.text).join("")
  kept = split_text(pasted).map(text => Verse.parse(text).text()).join(" ")
  expect kept.bytes.filter(byte => not " *:".has(byte))
    == pasted.bytes.filter(byte => not " *:\n".has(byte))
}

test "a pasted line that follows or begins with the divider stays in its verse" {
  expect split_text("The Lord\n: my king") == ["The Lord : my king"]
  expect split_text("He said *\nto me : sing") == ["He said * to me : sing"]
  expect split_text("He said : sing\n* to me") == ["He said : sing * to me"]
}
