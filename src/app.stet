// The editor's state, and the one way that a command changes its psalm. The parts have most of the
// commands. None of it knows about the screen.
part app/chants, app/marks, app/verses

import extra/tui { Editor }
import ./chant { Chant }
import ./chant_form { ChantForm }
import ./cursor { Cursor }
import ./dagger
import ./draft { Draft }
import ./history { History, Version }
import ./hyphens
import ./lesson { Lesson, Reach }
import ./psalm { LineId, Psalm }
import ./refrain
import ./tracing { Change }
import ./verse { Verse }
import ./word { MarkKind, Reading }

// `flagged` is how many of this psalm's lines wouldn't fit the chant.
pub data Choice { chant: Chant, flagged: Size }
pub data ChantMenu { choices: List<Choice>, selected: Size }

pub type Dialog =
  | lesson(Lesson)
  | chant_menu(ChantMenu)
  | chant_form(ChantForm)
  | title(Text)
  | replace_sheet(name: Text)
  | help

// What has the keys. A `field` is a box in a dialog, and under `commands` a letter isn't text.
pub type Focus = verse_box | field | sheet_question | commands

// A request is confirmed once she has said that the file may be replaced, whatever it holds.
pub type SheetRequest = unconfirmed | confirmed

pub type App {
  pub readonly psalm: Psalm,
  pub readonly cursor: Cursor,
  pub readonly notice: Text = "",  // Shown until the next key.
  pub readonly draft: Draft? = none,
  pub dialog: Dialog? = none,
  pub sheet_request: SheetRequest? = none,  // Asks main to write the sheet.
  history: History = History.new(),
}

pub fn App.new(take opened: Psalm) -> App {
  var app = App { cursor: Cursor.near_verse(opened, 0), psalm: opened }
  if app.psalm.verses.is_empty() { app.add_verse() }
  app
}

fn App.version(self) -> Frozen<Version> { Frozen.of(Version { psalm: @psalm, cursor: @cursor }) }

// Changes the psalm, as one step for undo. Only typing changes it in any other way.
fn App.change(edit self, apply: fn(edit Psalm)) {
  before = @version()
  apply(edit @psalm)
  @history.record(before, @psalm)
}

fn App.change_verse(edit self, index: Size, apply: fn(edit Verse)) {
  @change((edit changed) => changed.verses[index].edit_value(apply))
}

pub fn App.undo(edit self) {
  version = @history.undo(@version()) else return @tell("There's nothing to undo.")
  (@psalm, @cursor) = (version.psalm, version.cursor)
}

pub fn App.redo(edit self) {
  version = @history.redo(@version()) else return @tell("There's nothing to redo.")
  (@psalm, @cursor) = (version.psalm, version.cursor)
}

pub fn App.focus(self) -> Focus {
  if @draft is not none { return :verse_box }
  match @dialog {
    some(:title(_) | :chant_form(_)) => :field
    some(:replace_sheet(_)) => :sheet_question
    some(:lesson(_) | :chant_menu(_) | :help) | none => :commands
  }
}

pub fn App.tell(edit self, take notice: Text) { @notice = notice }

pub fn App.go_to(edit self, id: LineId) { @cursor = Cursor.on_line(@psalm, id) }

pub fn App.step(edit self, distance: Int) { @cursor.step(@psalm, distance) }

pub fn App.go_to_next_flag(edit self) {
  flagged = @psalm.flagged()
  later = flagged.first_where(id => @cursor.line.is_before(id))
  @go_to(later else flagged.first() else return @tell("No line is flagged."))
}

pub fn App.set_title(edit self, title: Str) {
  @change((edit changed) => changed.title = word.tidy(title))
  @dialog = none
}
