// A line that comes more than once in a psalm, and is to be sung the same way each time.
import ./hyphens
import ./lexicon { Readings }
import ./psalm { LineId, Psalm }
import ./word { Word }

// A mark names its letter by position, so the two have to have as many letters.
fn is_same_word(one: Word, other: Word) -> Bool {
  one.key() == other.key() and one.letter_count() == other.letter_count()
}

// The second test tells "no-thing" from "no thing", which are stored as the same two words.
fn has_same_words(line: [Word], other: [Word], taught: Readings) -> Bool {
  if line.size != other.size { return false }
  for at, each in line {
    if not is_same_word(each, other[at]) { return false }
    if hyphens.whole_word(line, at, taught) != hyphens.whole_word(other, at, taught) {
      return false
    }
  }

  true
}

// The other lines that have this one's words, and the same place in their verses.
pub fn repeats_of(source: Psalm, chosen: LineId) -> List<LineId> {
  words = source.words(chosen)
  source.line_ids().filter(
    id => id != chosen
      and id.role == chosen.role
      and has_same_words(source.words(id), words, source.taught)
  )
}

// Whether each word has the same hand marks in both, in whatever order they were placed.
pub fn has_same_marks(line: [Word], model: [Word]) -> Bool {
  require line.size == model.size

  for at, each in line {
    theirs = model[at].marks
    if each.marks.any(mark => not theirs.has(mark)) { return false }
    if theirs.any(mark => not each.marks.has(mark)) { return false }
  }

  true
}

// How many of a line's hand marks would go, if it were given the model's.
pub fn marks_displaced(line: [Word], model: [Word]) -> Int {
  var count = 0
  for at, each in line {
    count += each.marks.count(mark => not model[at].marks.has(mark))
  }

  count
}
