// A verse that's being typed. Each key rebuilds it from its original, so a word that's erased and
// typed again gets its marks back.
import extra/tui { Editor }
import ./history { Version }
import ./revision
import ./tracing { Change, Tracing }
import ./verse { Verse }
import ./word

pub type Draft {
  pub readonly original: Verse,
  pub readonly before: Frozen<Version>,  // The whole edit is one step for undo, back to this.
  pub readonly editor: Editor,
  tracing: Tracing,
  lost: Text? = none,  // Names the marks and readings that haven't come back.
}

pub fn Draft.new(original: Verse, take before: Frozen<Version>) -> Draft {
  editor = Editor.with_text(original.text(), [])
  Draft { original, before, editor, tracing: Tracing.new(original) }
}

// Takes the box after a key. If its text has changed, returns the verses that it now spells.
pub fn Draft.follow(edit self, take editor: Editor, change: Change) -> List<Verse>? {
  @editor = editor
  text = @editor.text()
  if @tracing.has_text(text) { return none }

  @tracing.follow(@editor.before_cursor, @editor.after_cursor, change)
  verses = revision.revise(@original, text, @tracing)
  @lost = lost_handwork(@original, verses)
  verses
}

// Names what was set by hand in the original, and isn't in the verses that it has become.
fn lost_handwork(original: Verse, verses: [Verse]) -> Text? {
  marks = original.mark_count() - verses.sum(each => each.mark_count())
  readings = original.reading_count() - verses.sum(each => each.reading_count())
  var lost = List<Text>()
  if marks > 0 { lost.push(word.hand_marks(marks)) }
  if readings > 0 {
    lost.push(readings.with_noun("hand-set reading", "hand-set readings"))
  }

  if lost.is_empty() { none } else { lost.join(" and ") }
}

// A line break ends the edit, and the typing goes on in a new verse.
pub fn Draft.has_line_break(self) -> Bool { @editor.text().has('\n') }

pub fn Draft.is_new_verse(self) -> Bool {
  @original.is_blank() and not Verse.parse(@editor.text()).is_blank()
}

// What to say after a key that changed the text.
pub fn Draft.typing_notice(self) -> Text? {
  if @lost is some(work) {
    if @has_line_break() {
      return "The edit removed {work}. Undo it with Esc and then u."
    }

    return "This edit removes {work}. Undo it afterward with u."
  }

  text = @editor.text()
  if word.without_bars(text) == text { return none }
  "A typed | is left out. To place a bar, stop typing and press | on its syllable."
}

// What to say after Esc or Enter.
pub fn Draft.closing_notice(self) -> Text? {
  @lost.map(work => "The edit removed {work}. Undo it with u.")
}
