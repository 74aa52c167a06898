// The chosen line of a psalm, and the chosen syllable in it.
import ./chant { Side }
import ./psalm { LineId, Psalm }
import ./word { Syllable }

pub data Cursor { line: LineId = LineId {}, syllable: Size = 0 }

// Names a letter by its word's position in its half, which doesn't change when a † moves.
pub data LetterId { verse: Size, side: Side, word_index: Size, letter: Size }

// The cursor goes where there's most likely work: on the word that holds the line up, or its bar.
pub fn Cursor.on_line(source: Psalm, id: LineId) -> Cursor {
  line = source.line(id)
  found = line.syllables.find_where(pointed => {
    if line.flag is some(:unfamiliar(index)) {
      pointed.syllable.word_index == index
    } else {
      pointed.has_bar
    }
  })

  Cursor { line: id, syllable: found else max(line.syllables.size - 1, 0) }
}

// On the opening line of this verse, or of the last one if there aren't that many.
pub fn Cursor.near_verse(source: Psalm, wanted: Size) -> Cursor {
  verse = Size.of(min(wanted, source.verses.size - 1)) else return Cursor {}
  Cursor.on_line(source, LineId { verse, role: source.verses[verse].value.opening() })
}

pub fn Cursor.on_letter(source: Psalm, id: LetterId) -> Cursor {
  (role, word_index) = source.verses[id.verse].value.position_in_line(id.side, id.word_index)
  line = LineId { verse: id.verse, role }
  found = source.line(line).syllables.find_where(
    pointed => pointed.syllable.word_index == word_index and pointed.syllable.span.has(id.letter)
  )

  Cursor { line, syllable: found else panic("every letter is in a syllable") }
}

// Nothing is chosen in a psalm that has no verses.
pub fn Cursor.chosen_line(self, source: Psalm) -> LineId? {
  if source.verses.is_empty() { none } else { @line }
}

// This is also none in a line that has no words.
pub fn Cursor.chosen_syllable(self, source: Psalm) -> Syllable? {
  source.line(try @chosen_line(source)).syllables.get(@syllable)?.syllable
}

// The chosen syllable's first letter.
pub fn Cursor.chosen_letter(self, source: Psalm) -> LetterId? {
  syllable = try @chosen_syllable(source)
  LineId { verse, role } = @line
  word_index = source.verses[verse].value.position_in_half(role, syllable.word_index)
  LetterId { verse, side: role.side, word_index, letter: syllable.span.start }
}

// Moves along the line, unless that would leave it.
pub fn Cursor.step(edit self, source: Psalm, distance: Int) {
  moved = Cursor { line: @line, syllable: Size.of(@syllable + distance) else return }
  if moved.chosen_syllable(source) is not none { self = moved }
}
