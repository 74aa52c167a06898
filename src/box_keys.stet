// What a key or a paste does, where that isn't what the widgets would do with it.
import extra/term_ui as ui
import extra/tui { Event }
import ./app { App, Focus }
import ./tracing { Change }

type Handling = by_widgets | ignore | refuse_paste | in_verse_box(Change)

fn handling(focus: Focus, event: Event) -> Handling {
  match (focus, event) {
    // The widget would trim a paste's last line break, which ends a verse.
    (:verse_box, :paste(_)) => :in_verse_box(:typing)
    (:field, :paste(_)) => :by_widgets
    (_, :paste(_)) => :refuse_paste

    // Any key answers this question, even with Alt.
    (:sheet_question, _) => :by_widgets

    // Alt only moves or erases by a word. The widgets would take more, such as Alt-Enter.
    (:verse_box | :field, :key(:char('b' | 'f' | 'd') | :backspace | :left | :right, :alt)) =>
      :by_widgets
    (_, :key(_, mods)) if mods.has_alt => :ignore

    // The widget wouldn't say that it had undone or redone something, and the marks have to follow.
    (:verse_box, :key(:char('_' | '/' | '-'), :ctrl)) => :in_verse_box(:undo)
    (:verse_box, :key(:char('?'), :ctrl)) => :in_verse_box(:redo)

    // These would search the widget's history, and a verse has none.
    (:verse_box, :key(:char('r' | 's'), :ctrl)) => :ignore

    else => :by_widgets
  }
}

// Gets each key and paste before any widget does, and clears the last one's notice.
pub fn intercept(edit app: App) {
  ui.intercept_keys(event => {
    app.tell("")
    match handling(app.focus(), event) {
      :by_widgets => return false
      :ignore => {}
      :refuse_paste => app.tell("The paste is left out, since nothing is being typed.")
      :in_verse_box(change) => return change_box(edit app, event, change)
    }

    true
  })
}

// Returns whether the box took the event.
fn change_box(edit app: App, event: Event, change: Change) -> Bool {
  var editor = copy (app.draft else panic("no verse is being typed")).editor
  is_taken = match change {
    :typing => editor.handle_event(event)
    :undo => editor.undo()
    :redo => editor.redo()
  }

  app.retype(editor, change)
  is_taken
}
