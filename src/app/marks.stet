// The commands that point a line by hand: its marks, its flex and how its words are said.
part of app

pub fn App.toggle_mark(edit self, kind: MarkKind) {
  syllable = @cursor.chosen_syllable(@psalm) else return
  id = @cursor.line
  @change_verse(id.verse, (edit each) => each.toggle_mark(id.role, syllable, kind))
}

pub fn App.clear_marks(edit self) {
  id = @cursor.chosen_line(@psalm) else return
  @change_verse(id.verse, (edit each) => each.clear_marks(id.role))
}

// Copies the hand marks of the line at the cursor to its repeats.
pub fn App.mark_repeats(edit self) {
  spec earlier = old @psalm
  spec chosen = (old @cursor).line

  // Only hand marks change, and never a word, its punctuation or its reading.
  claim identical(@psalm, Psalm { ..earlier, verses: @psalm.verses }) and @cursor == old @cursor
  claim refrain.differ_only_in_marks(@psalm, earlier)

  // If there are marks to copy, each repeat has just those. Any other line is as it was.
  spec has_marks = any each in earlier.words_in(chosen) { each.marks.size > 0 }
  claim every id: LineId {
    if has_marks and refrain.is_repeat(earlier, chosen, id) {
      refrain.are_marked_alike(@psalm.words_in(id), earlier.words_in(chosen))
    } else {
      @psalm.words_in(id) == earlier.words_in(id)
    }
  }

  line = @cursor.chosen_line(@psalm) else return
  model = copy @psalm.words(line)
  if model.all(each => each.marks.is_empty()) {
    return @tell("This line has no hand mark to copy.")
  }

  repeats = refrain.repeats_of(@psalm, line)
  if repeats.is_empty() { return @tell("This line has no repeat.") }

  differing = repeats.filter(id => not refrain.has_same_marks(@psalm.words(id), model))
  if differing.is_empty() { return @tell("This line's repeats already match.") }

  displaced = differing.sum(id => refrain.marks_displaced(@psalm.words(id), model))
  @change((edit changed) => refrain.copy_marks(edit changed, differing, model))
  warning = if displaced == 0 {
    ""
  } else {
    " That removed {word.hand_marks(displaced)}. Undo it with u."
  }

  @tell("{differing.size.with_noun("line", "lines")} changed.{warning}")
}

// Puts the flex after the word at the cursor, or lifts it from there.
pub fn App.toggle_flex(edit self) {
  // Only the punctuation of first halves changes, and never a word, a reading or a hand mark.
  claim identical(@psalm, Psalm { ..old @psalm, verses: @psalm.verses })
  claim @psalm.verses.size == (old @psalm).verses.size and every at, whole in @psalm.verses {
    earlier = (old @psalm).verses[at]
    dagger.differ_only_in_punctuation(whole.first, earlier.first)
      and (whole.number, whole.second) == (earlier.number, earlier.second)
  }

  if @cursor.line.role is :second { return @tell("Only a first half can have a flex.") }

  chosen = @cursor.chosen_letter(@psalm) else return
  words = @psalm.verses[chosen.verse].first
  next = hyphens.chain_around(words, chosen.word_index).end
  if next == words.size {
    return @tell("A flex can't follow the last word of its half.")
  }

  @change_verse(chosen.verse, (edit each) => dagger.toggle(edit each.first, next))
  @cursor = Cursor.on_letter(@psalm, chosen)
}

pub fn App.open_lesson(edit self) {
  syllable = @cursor.chosen_syllable(@psalm) else return
  @dialog = :lesson(Lesson.new(@psalm.words(@cursor.line), syllable.word_index, @psalm.taught))
}

// Sets how the word at the cursor is said.
pub fn App.teach(edit self, reading: Reading, reach: Reach) {
  syllable = @cursor.chosen_syllable(@psalm) else panic("a lesson is about the word at the cursor")
  id = @cursor.line
  @change((edit changed) => lesson.teach(edit changed, id, syllable.word_index, reading, reach))
  @dialog = none
  @go_to(id)
}
