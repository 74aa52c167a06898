// A line that comes more than once in a psalm, and is to be sung the same way each time.
import ./hyphens
import ./lexicon { Readings }
import ./psalm { LineId, Psalm }
import ./word { Word }

// A mark names its letter by position, so the two have to have as many letters.
fn is_same_word(one: Word, other: Word) -> Bool {
  one.key() == other.key() and one.letter_count() == other.letter_count()
}

// The second test tells "no-thing" from "no thing", which are stored as the same two words.
fn has_same_words(line: [Word], other: [Word], taught: Readings) -> Bool {
  claim result == are_worded_alike(line, other, taught)

  if line.size != other.size { return false }
  for at, each in line {
    if not is_same_word(each, other[at]) { return false }
    if hyphens.whole_word(line, at, taught) != hyphens.whole_word(other, at, taught) {
      return false
    }
  }

  true
}

// Whether `id` is another line in the same place of its verse, with the same words in their order.
pub spec fn is_repeat(source: Psalm, chosen: LineId, id: LineId) -> Bool {
  source.has_line(id)
    and id.verse != chosen.verse
    and id.role == chosen.role
    and are_worded_alike(source.words_in(id), source.words_in(chosen), source.taught)
}

spec fn are_worded_alike(line: [Word], other: [Word], taught: Readings) -> Bool {
  line.size == other.size and every at, each in line {
    each.key() == other[at].key()
      and each.letter_count() == other[at].letter_count()
      and hyphens.whole_word(line, at, taught) == hyphens.whole_word(other, at, taught)
  }
}

// The other lines that have this one's words, and the same place in their verses.
pub fn repeats_of(source: Psalm, chosen: LineId) -> List<LineId> {
  claim every id: LineId { result.has(id) == is_repeat(source, chosen, id) }

  words = source.words(chosen)
  source.line_ids().filter(
    id => id != chosen
      and id.role == chosen.role
      and has_same_words(source.words(id), words, source.taught)
  )
}

// Whether each has every mark that the other has, on the same letter of the same word.
pub spec fn are_marked_alike(line: [Word], other: [Word]) -> Bool {
  line.size == other.size and every at, each in line {
    (every mark in each.marks { other[at].marks.has(mark) })
      and every mark in other[at].marks { each.marks.has(mark) }
  }
}

// Whether each word has the same hand marks in both, in whatever order they were placed.
pub fn has_same_marks(line: [Word], model: [Word]) -> Bool {
  require line.size == model.size
  claim result == are_marked_alike(line, model)

  for at, each in line {
    theirs = model[at].marks
    if each.marks.any(mark => not theirs.has(mark)) { return false }
    if theirs.any(mark => not each.marks.has(mark)) { return false }
  }

  true
}

// How many of a line's hand marks would go, if it were given the model's.
pub fn marks_displaced(line: [Word], model: [Word]) -> Int {
  var count = 0
  for at, each in line {
    count += each.marks.count(mark => not model[at].marks.has(mark))
  }

  count
}

// Gives each of these lines the model's hand marks, in place of its own.
pub fn copy_marks(edit source: Psalm, lines: [LineId], model: [Word]) {
  claim identical(source, Psalm { ..old source, verses: source.verses })
  claim differ_only_in_marks(source, old source)
  claim is_copied_to(source, old source, lines, model)

  for done, line in lines {
    invariant differ_only_in_marks(source, old source)
    invariant is_copied_to(source, old source, lines[..done], model)

    source.verses[line.verse].edit_value(each => each.copy_marks(line.role, model))
  }
}

// Whether they have the same verses, with the same words, punctuation and readings.
pub spec fn differ_only_in_marks(source: Psalm, earlier: Psalm) -> Bool {
  source.verses.size == earlier.verses.size and every at, whole in source.verses {
    whole.number == earlier.verses[at].number
      and word.differ_only_in_marks(whole.first, earlier.verses[at].first)
      and word.differ_only_in_marks(whole.second, earlier.verses[at].second)
  }
}

// Whether these lines have the model's marks, and the others are as they were.
pub spec fn is_copied_to(source: Psalm, earlier: Psalm, lines: [LineId], model: [Word]) -> Bool {
  every id: LineId {
    if lines.has(id) {
      are_marked_alike(source.words_in(id), model)
    } else {
      source.words_in(id) == earlier.words_in(id)
    }
  }
}
