// What the tests of a verse's box start from, and the keys that they generate.
import ./driver { Desk }
import ./key
import ./samples { pasture_verse, shepherd_verse }

// Opens a box on the second of three verses, or beside it, with `a`, `i` or `e`.
pub fn typing_desk(opening: Str) -> Desk {
  var desk = Desk.new(samples.psalm_of([shepherd_verse, "O sing * praise him", pasture_verse]))
  desk.press("{key.down.repeat(2)}{opening}")
  desk
}

// What a generated paste is made of.
pub table Scrap | text: Str {
  word          | "Sing"
  number        | "7 "
  star          | " * "
  dagger        | " †"
  space         | " "
  feed          | "\n"
  carriage      | "\r"
}

pub type Scraps = List<Scrap> where it.size <= 6

pub fn joined(scraps: Scraps) -> Text { scraps.map(scrap => scrap.text).join("") }
