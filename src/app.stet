// The editor's state, and what the director can do to it. It knows nothing of the screen.
import extra/tui { Editor }
import ./chant { Chant }
import ./chant_form { ChantForm }
import ./cursor { Cursor }
import ./dagger
import ./draft { Draft }
import ./history { History, Version }
import ./hyphens
import ./lesson { Lesson, Reach }
import ./psalm { LineId, Psalm }
import ./refrain
import ./tracing { Change }
import ./verse { Verse }
import ./word { MarkKind, Reading }

// `flagged` is how many of this psalm's lines wouldn't fit the chant.
pub data Choice { chant: Chant, flagged: Size }
pub data ChantMenu { choices: List<Choice>, selected: Size }

pub type Dialog =
  | lesson(Lesson)
  | chant_menu(ChantMenu)
  | chant_form(ChantForm)
  | title(Text)
  | replace_sheet(name: Text)
  | help

// What has the keys. A `field` is a box in a dialog, and under `commands` a letter isn't text.
pub type Focus = verse_box | field | sheet_question | commands

// A request is confirmed once she has said that the file may be replaced, whatever it holds.
pub type SheetRequest = unconfirmed | confirmed

pub type App {
  pub readonly psalm: Psalm,
  pub readonly cursor: Cursor,
  pub readonly notice: Text = "",  // Shown until the next key.
  pub readonly draft: Draft? = none,
  pub dialog: Dialog? = none,
  pub sheet_request: SheetRequest? = none,  // Asks main to write the sheet.
  history: History = History.new(),
}

pub fn App.new(take opened: Psalm) -> App {
  var app = App { cursor: Cursor.near_verse(opened, 0), psalm: opened }
  if app.psalm.verses.is_empty() { app.add_verse() }
  app
}

fn App.version(self) -> Frozen<Version> { Frozen.of(Version { psalm: @psalm, cursor: @cursor }) }

// Changes the psalm, as one step for undo. Only typing changes it in any other way.
fn App.change(edit self, apply: fn(edit Psalm)) {
  before = @version()
  apply(edit @psalm)
  @history.record(before, @psalm)
}

fn App.change_verse(edit self, index: Size, apply: fn(edit Verse)) {
  @change((edit changed) => changed.verses[index].edit_value(apply))
}

pub fn App.undo(edit self) {
  version = @history.undo(@version()) else return @tell("There's nothing to undo.")
  (@psalm, @cursor) = (version.psalm, version.cursor)
}

pub fn App.redo(edit self) {
  version = @history.redo(@version()) else return @tell("There's nothing to redo.")
  (@psalm, @cursor) = (version.psalm, version.cursor)
}

pub fn App.focus(self) -> Focus {
  if @draft is not none { return :verse_box }
  match @dialog {
    some(:title(_) | :chant_form(_)) => :field
    some(:replace_sheet(_)) => :sheet_question
    some(:lesson(_) | :chant_menu(_) | :help) | none => :commands
  }
}

pub fn App.tell(edit self, take notice: Text) { @notice = notice }

pub fn App.go_to(edit self, id: LineId) { @cursor = Cursor.on_line(@psalm, id) }

pub fn App.step(edit self, distance: Int) { @cursor.step(@psalm, distance) }

pub fn App.go_to_next_flag(edit self) {
  flagged = @psalm.flagged()
  later = flagged.first_where(id => @cursor.line.is_before(id))
  @go_to(later else flagged.first() else return @tell("No line is flagged."))
}

pub fn App.toggle_mark(edit self, kind: MarkKind) {
  syllable = @cursor.chosen_syllable(@psalm) else return
  id = @cursor.line
  @change_verse(id.verse, (edit each) => each.toggle_mark(id.role, syllable, kind))
}

pub fn App.clear_marks(edit self) {
  id = @cursor.chosen_line(@psalm) else return
  @change_verse(id.verse, (edit each) => each.clear_marks(id.role))
}

// Copies the hand marks of the line at the cursor to its repeats.
pub fn App.mark_repeats(edit self) {
  spec earlier = old @psalm
  spec chosen = (old @cursor).line

  // Only hand marks change, and never a word, its punctuation or its reading.
  claim identical(@psalm, Psalm { ..earlier, verses: @psalm.verses }) and @cursor == old @cursor
  claim refrain.differ_only_in_marks(@psalm, earlier)

  // If there are marks to copy, each repeat has just those. Any other line is as it was.
  spec has_marks = any each in earlier.words_in(chosen) { each.marks.size > 0 }
  claim every id: LineId {
    if has_marks and refrain.is_repeat(earlier, chosen, id) {
      refrain.are_marked_alike(@psalm.words_in(id), earlier.words_in(chosen))
    } else {
      @psalm.words_in(id) == earlier.words_in(id)
    }
  }

  line = @cursor.chosen_line(@psalm) else return
  model = copy @psalm.words(line)
  if model.all(each => each.marks.is_empty()) {
    return @tell("This line has no hand mark to copy.")
  }

  repeats = refrain.repeats_of(@psalm, line)
  if repeats.is_empty() { return @tell("This line has no repeat.") }

  differing = repeats.filter(id => not refrain.has_same_marks(@psalm.words(id), model))
  if differing.is_empty() { return @tell("This line's repeats already match.") }

  displaced = differing.sum(id => refrain.marks_displaced(@psalm.words(id), model))
  @change((edit changed) => refrain.copy_marks(edit changed, differing, model))
  warning = if displaced == 0 {
    ""
  } else {
    " That removed {word.hand_marks(displaced)}. Undo it with u."
  }

  @tell("{differing.size.with_noun("line", "lines")} changed.{warning}")
}

// Puts the flex after the word at the cursor, or lifts it from there.
pub fn App.toggle_flex(edit self) {
  // Only the punctuation of first halves changes, and never a word, a reading or a hand mark.
  claim identical(@psalm, Psalm { ..old @psalm, verses: @psalm.verses })
  claim @psalm.verses.size == (old @psalm).verses.size and every at, whole in @psalm.verses {
    earlier = (old @psalm).verses[at]
    dagger.differ_only_in_punctuation(whole.first, earlier.first)
      and (whole.number, whole.second) == (earlier.number, earlier.second)
  }

  if @cursor.line.role is :second { return @tell("Only a first half can have a flex.") }

  chosen = @cursor.chosen_letter(@psalm) else return
  words = @psalm.verses[chosen.verse].first
  next = hyphens.chain_around(words, chosen.word_index).end
  if next == words.size {
    return @tell("A flex can't follow the last word of its half.")
  }

  @change_verse(chosen.verse, (edit each) => dagger.toggle(edit each.first, next))
  @cursor = Cursor.on_letter(@psalm, chosen)
}

pub fn App.insert_verse(edit self, index: Size) {
  @draft = Draft.new(Verse {}, @version())
  @psalm.verses.insert(index, Frozen.of(Verse {}))
  @go_to(LineId { verse: index })
}

pub fn App.add_verse(edit self) {
  @insert_verse(if @cursor.chosen_line(@psalm) is some(id) { id.verse + 1 } else { 0 })
}

pub fn App.edit_verse(edit self) {
  id = @cursor.chosen_line(@psalm) else return @add_verse()
  @draft = Draft.new(@psalm.verses[id.verse].value, @version())
}

// Takes the box after each key. Text of several lines becomes verses, as one step for undo, and the
// typing goes on in a new verse after them.
pub fn App.retype(edit self, take editor: Editor, change: Change) {
  edit draft = @draft else panic("no verse is being typed")
  verses = draft.follow(editor, change) else return
  (notice, is_ended) = (draft.typing_notice(), draft.has_line_break())
  if notice is some(text) { @tell(text) }

  later = @psalm.verses.size - @cursor.line.verse - 1
  @place_typed(verses)
  if is_ended {
    @close_draft()
    @insert_verse(@psalm.verses.size - later)
  }
}

// Puts these in place of the verse at the cursor, which goes to its second half, if any.
fn App.place_typed(edit self, verses: [Verse]) {
  index = @cursor.line.verse
  @psalm.verses[index] = Frozen.of(verses.first() else Verse {})
  for offset in 1..verses.size {
    @psalm.verses.insert(index + offset, Frozen.of(verses[offset]))
  }

  @go_to(LineId {
    verse: index,
    role: if @psalm.verses[index].second.is_empty() { :first } else { :second },
  })
}

pub fn App.stop_typing(edit self) {
  if @draft?.closing_notice() is some(text) { @tell(text) }
  @close_draft()
}

// After a new verse, this begins another.
pub fn App.submit_verse(edit self) {
  goes_on = @draft is some(draft) and draft.is_new_verse()
  @stop_typing()
  if goes_on { @add_verse() }
}

// Makes the edit one step for undo. A verse that's left blank is removed.
fn App.close_draft(edit self) {
  draft = @draft.take() else return
  index = @cursor.line.verse
  if @psalm.verses[index].value.is_blank() {
    _ = @psalm.verses.remove(index)
    @cursor = Cursor.near_verse(@psalm, index)
  }

  if draft.before.psalm == @psalm { @cursor = draft.before.cursor }
  @history.record(draft.before, @psalm)
}

pub fn App.delete_verse(edit self) {
  id = @cursor.chosen_line(@psalm) else return
  @tell("Verse {@psalm.verse_number(id.verse)} is deleted. Undo that with u.")
  @change((edit changed) => _ = changed.verses.remove(id.verse))
  @cursor = Cursor.near_verse(@psalm, id.verse)
}

pub fn App.open_lesson(edit self) {
  syllable = @cursor.chosen_syllable(@psalm) else return
  @dialog = :lesson(Lesson.new(@psalm.words(@cursor.line), syllable.word_index, @psalm.taught))
}

// Sets how the word at the cursor is said.
pub fn App.teach(edit self, reading: Reading, reach: Reach) {
  syllable = @cursor.chosen_syllable(@psalm) else panic("a lesson is about the word at the cursor")
  id = @cursor.line
  @change((edit changed) => lesson.teach(edit changed, id, syllable.word_index, reading, reach))
  @dialog = none
  @go_to(id)
}

pub fn App.open_chant_menu(edit self) {
  chants = @psalm.chants()
  var trial = copy @psalm
  choices = chants.map(each => {
    trial.choose_chant(each)
    Choice { chant: each, flagged: trial.flagged().size }
  })

  @dialog = :chant_menu(ChantMenu { choices, selected: chants.find(@psalm.chant) else 0 })
}

pub fn App.choose_chant(edit self, chosen: Chant) {
  claim identical(@psalm, Psalm { ..old @psalm, chant: chosen })

  @change((edit changed) => changed.choose_chant(chosen))
  @finish_chant_change()
}

pub fn App.define_chant(edit self, defined: Chant, replaces: Size?) {
  claim identical(@psalm, Psalm { ..old @psalm, chant: defined, own_chants: @psalm.own_chants })

  @change((edit changed) => changed.define_chant(defined, replaces))
  @finish_chant_change()
}

fn App.finish_chant_change(edit self) {
  @dialog = none
  stranded = @psalm.flagged().sum(id => @psalm.words(id).sum(each => each.marks.size))
  if stranded > 0 {
    @tell("Kept {word.hand_marks(stranded)} in flagged lines. Press n to see them.")
  }
}

pub fn App.step_intoned(edit self) {
  @change((edit changed) => changed.intoned = changed.intoned.next())
  @tell(match @psalm.intoned {
    :no_verse => "No verse is intoned."
    :first_verse => "The first verse is intoned."
    :every_verse => "All verses are intoned."
  })
}

pub fn App.set_title(edit self, title: Str) {
  @change((edit changed) => changed.title = word.tidy(title))
  @dialog = none
}
