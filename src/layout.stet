// Sets a pointed line in rows, with its bar at a given column. The screen and the printed
// sheet both draw from this.
import unicode
import ./chant { Note, Role }
import ./dagger
import ./pointing { Line }
import ./psalm { LineId, Psalm }
import ./word { Word }

// One line of a psalm, with its pointing. `is_divided` is whether its half has a flex.
pub type ShownLine { words: [Word], pub readonly line: Line, is_divided: Bool }

pub fn ShownLine.new(source: Psalm, id: LineId) -> ShownLine {
  ShownLine { words: source.words(id), line: source.line(id), is_divided: source.is_divided(id) }
}

// What goes under the line, if it's flagged.
pub fn ShownLine.flag_text(self) -> Text? { @line.flag.map(flag => "! {flag.message(@words)}") }

// A syllable, or the bar before it. `syllable` is its position in the line, and `music` goes above
// the text.
pub data Cell {
  syllable: Size,
  is_bar: Bool = false,
  is_continued: Bool = false,  // Its syllable began on an earlier row.
  text: Text,
  music: Text = "",
  column: Int = 0,
}

pub type Row = List<Cell>

// Columns, counted from the left edge.
pub data Margins { left: Int, bar: Int, right: Int }

// Follows the first half of a verse. Leave room for it beyond the right margin.
pub const star = " *"

// What follows each line. None is wider than the star.
pub table ending(role: Role) -> Str {
  :flex   => " †"
  :first  => star
  :second => ""
}

pub fn width(cells: [Cell]) -> Int { cells.sum(cell => unicode.display_width(cell.text)) }

// A spare note that's sung is like any other, so it loses its brackets.
fn note_label(note: Note) -> Text {
  if note.kind is :spare { note.pitch } else { "{note.kind.prefix}{note.pitch}" }
}

fn ShownLine.syllable_cell(self, at: Size) -> Cell {
  pointed = @line.syllables[at]
  own = @words[pointed.syllable.word_index]

  // A file may have a bar in a word's punctuation.
  var text = word.without_bars(own.syllable_text(pointed.syllable.span))
  next = @line.syllables.get(at + 1)

  // The † that divides a half is drawn after its flex line, wherever in the gap it was typed.
  if @is_divided {
    text = dagger.without(text)
    if next is none { text.truncate(text.trim_end().size) }
  }

  is_mid_word = next is some(later) and later.syllable.word_index == pointed.syllable.word_index
  if pointed.notes.is_empty() {
    if is_mid_word and next?.has_bar == true { text.add("-") }
    return Cell { syllable: at, text, music: if pointed.has_accent { "^" } else { "" } }
  }

  music = pointed.notes.map(note => note_label(note)).join("")
  room = unicode.display_width(music) + if next is none { 0 } else { 1 }
  if is_mid_word {
    text.add(unicode.center("-", room - unicode.display_width(text)))
  }

  Cell { syllable: at, text: unicode.pad_end(text, room), music }
}

// Returns the cells of the recitation, and those from the bar on.
pub fn ShownLine.cells(self) -> (List<Cell>, List<Cell>) {
  var cells = List<Cell>()
  for at, pointed in @line.syllables {
    if pointed.has_bar { cells.push(Cell { syllable: at, is_bar: true, text: "| " }) }
    cells.push(@syllable_cell(at))
  }

  closing = cells.split_off(cells.find_where(cell => cell.is_bar) else cells.size)
  (cells, closing)
}

// Cuts text between its letters, into pieces that are as wide as the room allows.
pub fn cut_text(text: Str, room: Int) -> List<Text> {
  var pieces = List<Text>(), used = 0
  for letter in unicode.graphemes(text) {
    if pieces.is_empty() or used + unicode.display_width(letter) > room {
      pieces.push("")
      used = 0
    }

    pieces[pieces.size - 1].add(letter)
    used += unicode.display_width(letter)
  }

  pieces
}

// Cuts a syllable that's wider than a row, as a long unfamiliar word can be, into a cell for each
// row.
fn cut_cell(cell: Cell, room: Int) -> List<Cell> {
  if unicode.display_width(cell.text) <= room { return [cell] }

  (texts, labels) = (cut_text(cell.text, room), cut_text(cell.music, room))
  pieces = List.filled_by(max(texts.size, labels.size), at => {
    music = labels.get(at) else ""
    text = unicode.pad_end(texts.get(at) else "", min(unicode.display_width(music) + 1, room))
    Cell { ..cell, is_continued: at > 0, text, music }
  })

  pieces.filter(piece => not (piece.text.is_blank() and piece.music.is_empty()))
}

// Breaks between words, or between the syllables of a word that's too long for a row.
fn wrap(cells: [Cell], line: Line, room: Int) -> List<Row> {
  var rows = List<Row>(), used = 0
  for whole in cells.chunks_by(cell => line.syllables[cell.syllable].syllable.word_index) {
    for piece in whole.chunks(if width(whole) > room { 1 } else { whole.size }) {
      if rows.is_empty() or used + width(piece) > room {
        rows.push([])
        used = 0
      }

      rows[rows.size - 1].extend(piece)
      used += width(piece)
    }
  }

  rows
}

fn place(edit row: Row, first_column: Int) {
  var column = first_column
  for edit cell in row {
    cell.column = column
    column += unicode.display_width(cell.text)
  }
}

// The recitation is set flush against the bar, so that the eye runs on into the closing.
pub fn ShownLine.rows(self, margins: Margins) -> List<Row> {
  (recitation, closing) = @cells()
  room = (if closing.is_empty() { margins.right } else { margins.bar }) - margins.left
  recited = recitation.flat_map(cell => cut_cell(cell, room))
  var rows = if closing.is_empty() {
    wrap(recited, @line, room)
  } else {
    // Wrapping from the end fills the row that leads into the bar.
    wrap(recited.reversed(), @line, room).map(row => row.reversed()).reversed()
  }

  for edit row in rows { place(edit row, max(margins.bar - width(row), margins.left)) }

  closing_room = margins.right - margins.bar
  var closing_rows =
    wrap(closing.flat_map(cell => cut_cell(cell, closing_room)), @line, closing_room)
  for edit row in closing_rows { place(edit row, margins.bar) }
  if not rows.is_empty() and not closing_rows.is_empty() {
    rows[rows.size - 1].append(closing_rows.remove(0))
  }

  rows + closing_rows
}
