import ./pointing
import ./testing/samples { marks_of }

fn Verse.toggle_at(edit self, at: Size, kind: MarkKind) {
  @toggle_mark(:first, pointing.syllables_of(@first, Map())[at], kind)
}

test "a star or a prayer book's colon divides a verse" {
  verse = Verse.parse(each("12. Praise him: all*for ever", " 12 Praise him: all  :  for ever "))
  expect verse.number == 12 and verse.first.size == 3 and verse.second.size == 2
  expect verse.text() == "12 Praise him: all * for ever"
  expect Verse.parse("Praise him: all").second.is_empty()
  expect Verse.parse(each("", " ", "*")).is_blank()
}

test "a second bar moves the first, and a second press lifts a mark" {
  var verse = Verse.parse("The Lord is my shepherd")
  verse.toggle_at(1, :bar)
  verse.toggle_at(1, :accent)
  verse.toggle_at(5, :accent)
  verse.toggle_at(5, :bar)
  expect marks_of([verse]) == ["Lord accent 0", "shepherd accent 4", "shepherd bar 4"]

  verse.toggle_at(5, :accent)
  expect marks_of([verse]) == ["Lord accent 0", "shepherd bar 4"]
  verse.clear_marks(:first)
  expect verse.mark_count() == 0
}

pub table Piece | text: Str {
  sing          | "Sing,"
  praise        | "praise"
  number        | "12"
  space         | " "
  star          | "*"
  dagger        | "†"
  colon         | " : "
  line_break    | "\n"
}

test "the text that's offered for editing reads as the same verse" (pieces: List<Piece>) {
  verse = Verse.parse(pieces.map(piece => piece.text).join(""))
  expect Verse.parse(verse.text()) == verse
}
