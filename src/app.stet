// The editor's state, and what the director can do to it. It knows nothing of the screen.
import ./psalm { Half, Psalm }
import ./word { MarkKind, Syllable }

pub data Cursor { half: Half = Half {}, syllable: Size = 0 }

// What undo goes back to.
type Version { psalm: Psalm, cursor: Cursor }

pub type App {
  pub readonly psalm: Psalm,
  pub readonly cursor: Cursor = Cursor {},
  pub readonly notice: Text = "",  // Shown until the next key.
  past: List<Frozen<Version>> = [],
  future: List<Frozen<Version>> = [],
}

pub fn App.new(take opened: Psalm) -> App {
  var app = App { psalm: opened }
  app.go_to(Half {})
  app
}

fn App.version(self) -> Frozen<Version> { Frozen.of(Version { psalm: @psalm, cursor: @cursor }) }

// Makes one step for undo out of whatever has changed since `before`.
fn App.record(edit self, take before: Frozen<Version>) {
  if before.psalm == @psalm { return }
  @past.push(before)
  @future.clear()
}

pub fn App.undo(edit self) {
  version = @past.pop() else return @tell("There's nothing to undo.")
  @future.push(@version())
  (@psalm, @cursor) = (version.psalm, version.cursor)
}

pub fn App.redo(edit self) {
  version = @future.pop() else return @tell("There's nothing to redo.")
  @past.push(@version())
  (@psalm, @cursor) = (version.psalm, version.cursor)
}

pub fn App.tell(edit self, take notice: Text) { @notice = notice }

// Puts the cursor where there's most likely work: on the word that holds the line up, or its bar.
pub fn App.go_to(edit self, half: Half) {
  @cursor = Cursor { half }
  if @psalm.verses.is_empty() { return }

  line = @psalm.line(half)
  found = line.syllables.find_where(pointed => {
    if line.flag is some(:unfamiliar(index)) {
      pointed.syllable.word_index == index
    } else {
      pointed.has_bar
    }
  })

  @cursor.syllable = found else max(line.syllables.size - 1, 0)
}

fn App.syllable_at(self, at: Int) -> Syllable? {
  if @psalm.verses.is_empty() { return none }
  @psalm.line(@cursor.half).syllables.get(at)?.syllable
}

pub fn App.step(edit self, distance: Int) {
  if @syllable_at(@cursor.syllable + distance) is not none { @cursor.syllable += distance }
}

pub fn App.go_to_next_flag(edit self) {
  flagged = @psalm.flagged()
  later = flagged.first_where(half => half.position() > @cursor.half.position())
  @go_to(later else flagged.first() else return @tell("No line is flagged."))
}

pub fn App.toggle_mark(edit self, kind: MarkKind) {
  syllable = @syllable_at(@cursor.syllable) else return
  before = @version()
  half = @cursor.half
  @psalm.verses[half.verse].edit_value(each => each.toggle_mark(half.side, syllable, kind))
  @record(before)
}

pub fn App.clear_marks(edit self) {
  if @psalm.verses.is_empty() { return }
  before = @version()
  half = @cursor.half
  @psalm.verses[half.verse].edit_value(each => each.clear_marks(half.side))
  @record(before)
}
