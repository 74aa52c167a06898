// Runs the view with no terminal, for the other tests.
import extra/term_ui as ui
import extra/tui { Frame }
import ../app { App }
import ../psalm { Psalm }
import ../verse { Verse }
import ../view
import ../word { Word }
import ./key

pub data Desk {
  app: App,
  session: ui.Session,
  frame: Frame = Frame.new((0, 0)),
  screen: Text = "",
  highlighted: Text = "",
}

pub fn Desk.new(take opened: Psalm) -> Desk {
  var desk = Desk { app: App.new(opened), session: ui.Session.new((80, 24), view.theme) }
  desk.press("")
  desk
}

// Opens the box of a psalm's only verse.
pub fn Desk.editing(original: Verse) -> Desk {
  var desk = Desk.new(Psalm { ..Psalm.new(), verses: [Frozen.of(original)] })
  desk.press("e")
  desk
}

// Esc has to come last, since with a key after it, it's Alt.
pub fn Desk.press(edit self, keys: Str) {
  @session.send_keys(keys)
  @frame = @session.render((edit provider) => with ui.View = edit provider { view.show(edit @app) })
  @screen = @frame.text().replace("\u{a0}", " ")
  @highlighted = ui.highlighted_text(@frame)
}

pub fn Desk.resize(edit self, columns: Int, rows: Int) {
  @session.resize((columns, rows))
  @press("")
}

// Moves along the line to the first syllable that begins with this text.
pub fn Desk.choose(edit self, text: Str) {
  count = @app.psalm.line(@app.cursor.line).syllables.size
  @press(key.left.repeat(count))
  for _ in 1..count {
    if not @highlighted.starts_with(text) { @press(key.right) }
  }

  expect @highlighted.starts_with(text)
}

pub fn Desk.verses(self) -> List<Text> { @app.psalm.verses.map(verse => verse.value.text()) }

pub fn Desk.words(self) -> List<Word> { @app.psalm.verses.flat_map(verse => verse.value.words()) }

// The text of the verse that's being typed.
pub fn Desk.box(self) -> Text {
  (@app.draft else panic("no verse is being typed")).editor.text()
}
