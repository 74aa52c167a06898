// What the tests of a verse's box start from, and the keys that they generate.
import ../verse { Verse }
import ../word { Mark, MarkKind, Reading }
import ./driver { Desk }
import ./key
import ./samples { pasture_verse, shepherd_verse }

// Opens a box on the second of three verses, or beside it, with `a`, `i` or `e`.
pub fn typing_desk(opening: Str) -> Desk {
  var desk = Desk.new(samples.psalm_of([shepherd_verse, "O sing * praise him", pasture_verse]))
  desk.press("{key.down.repeat(2)}{opening}")
  desk
}

// What a generated paste is made of.
pub table Scrap | text: Str {
  word          | "Sing"
  number        | "7 "
  star          | " * "
  dagger        | " †"
  space         | " "
  feed          | "\n"
  carriage      | "\r"
}

pub type Scraps = List<Scrap> where it.size <= 6

pub fn joined(scraps: Scraps) -> Text { scraps.map(scrap => scrap.text).join("") }

pub table Stroke | keys: Str {
  left           | key.left
  right          | key.right
  to_start       | key.to_start
  to_end         | key.to_end
  backspace      | key.backspace
  delete         | key.delete
  erase_word     | key.erase_word
  erase_before   | key.erase_before
  erase_after    | key.erase_after
  word_back      | key.alt(key.backspace)
  word_ahead     | key.alt("d")
  g              | "g"
  o              | "O"
  space          | " "
  comma          | ","
  star           | "*"
  dagger         | "†"
  word_before    | key.paste("go ")
  word_after     | key.paste(" go")
  half           | key.paste("O go * ")
  verses         | key.paste("O go\nO ")
}

pub type Strokes = List<Stroke> where it.size <= 25

// With so few words, most verses repeat one.
pub type Short = o | go | god

pub type Shorts = List<(Short, MarkKind, u8)> where it.size <= 4

pub fn text_of(half: Shorts) -> Text { half.map(each => each.0.name).join(" ") }

// Every word has a mark, and a reading that holds its position in the verse.
pub fn marked_throughout(first: Shorts, second: Shorts) -> Verse {
  var original = Verse.parse("{text_of(first)} * {text_of(second)}")
  for at, (_, kind, letter) in first + second {
    edit marked = samples.word_at(edit original, at)
    marked.place_mark(Mark { kind, letter: letter % marked.letter_count() })
    marked.own_reading = Reading { stresses: [at] }
  }

  original
}

// A paste of several lines has already ended the edit, and begun a new verse.
pub fn end_edit(edit desk: Desk) {
  if desk.app.cursor.line.verse == 0 { desk.press(key.escape) }
}

// Edits the verse, and returns the psalm's words with a ^ before each one that has a mark.
pub fn edited(original: Verse, keys: Str) -> Text {
  var desk = Desk.editing(original)
  desk.press(keys)
  desk.words().map(each => "^".repeat(each.marks.size) + each.spelling).join(" ")
}
