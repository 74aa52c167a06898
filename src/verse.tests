test "a star or a prayer book's colon divides a verse" {
  verse = Verse.parse(each("12. Praise him: all*for ever", " 12 Praise him: all  :  for ever "))
  expect verse.number == 12 and verse.first.size == 3 and verse.second.size == 2
  expect verse.text() == "12 Praise him: all * for ever"
  expect Verse.parse("Praise him: all").second.is_empty()
  expect Verse.parse(each("", " ", "*")).is_blank()
}

pub table Piece | text: Str {
  sing          | "Sing,"
  praise        | "praise"
  number        | "12"
  space         | " "
  star          | "*"
  dagger        | "†"
  colon         | " : "
  line_break    | "\n"
}

test "the text that's offered for editing reads as the same verse" (pieces: List<Piece>) {
  verse = Verse.parse(pieces.map(piece => piece.text).join(""))
  expect Verse.parse(verse.text()) == verse
}
