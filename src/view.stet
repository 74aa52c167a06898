// What the screen shows, and what each key does.
import extra/term_ui as ui
import extra/tui { Style }
import ./app { App }
import ./box_keys
import ./dialogs
import ./line_view

// Reverse video is for the cursor, so a list marks its selected item by itself.
pub const theme = ui.Theme { selection: Style {}, inactive_selection: Style {} }

table Command | key: Char | label: Str {
  add         | 'a'       | "add verse"
  insert      | 'i'       | "insert"
  retype      | 'e'       | "edit"
  delete      | 'd'       | "delete"
  bar         | '|'       | "bar"
  accent      | '^'       | "accent"
  clear       | 'x'       | "unmark"
  repeats     | 'm'       | "mark repeats"
  flex        | 'f'       | "flex"
  intone      | 'o'       | "intone"
  word        | 'w'       | "syllables"
  chant       | 'c'       | "chant"
  next_flag   | 'n'       | "next flag"
  title       | 't'       | "title"
  print       | 'p'       | "print"
  undo        | 'u'       | "undo"
  redo        | 'r'       | "redo"
  help        | '?'       | "help"
  quit        | 'q'       | "quit"
}

fn run(edit app: App, command: Command) {
  match command {
    :add => app.add_verse()
    :insert => app.insert_verse(app.cursor.line.verse)
    :retype => app.edit_verse()
    :delete => app.delete_verse()
    :bar => app.toggle_mark(:bar)
    :accent => app.toggle_mark(:accent)
    :clear => app.clear_marks()
    :repeats => app.mark_repeats()
    :flex => app.toggle_flex()
    :intone => app.step_intoned()
    :word => app.open_lesson()
    :chant => app.open_chant_menu()
    :next_flag => app.go_to_next_flag()
    :title => app.dialog = :title(app.psalm.title)
    :print => app.sheet_request = :unconfirmed
    :undo => app.undo()
    :redo => app.redo()
    :help => app.dialog = :help
    :quit => ui.quit()
  }
}

pub fn show(edit app: App) {
  box_keys.intercept(edit app)
  heading(app)
  ui.separator()
  verse_list(edit app)
  ui.separator()
  if app.dialog is none { notice(app) }
  if app.draft is none { commands(edit app) } else { verse_input(edit app) }
  dialogs.show(edit app)

  // A dialog may cover the notice's usual place.
  if app.dialog is not none and not app.notice.is_empty() {
    ui.overlay(:bottom_left, () => notice(app))
  }
}

fn notice(app: App) {
  if not app.notice.is_empty() { ui.text(app.notice, style: Style { color: :yellow }) }
}

fn heading(app: App) {
  ui.row(gap: 2, () => {
    title = if app.psalm.title.is_empty() { "Untitled" } else { app.psalm.title[..] }
    ui.label(title, style: Style { bold: true }, width: :fill)
    if app.draft is not none { return }

    flagged = app.psalm.flagged().size
    if flagged > 0 {
      ui.label("{flagged.with_noun("line", "lines")} flagged", style: ui.theme().error)
    }
  })

  ui.label("{app.psalm.chant.name}   {app.psalm.chant.notation()}")
}

fn verse_list(edit app: App) {
  ids = app.psalm.line_ids()
  position = ids.partition_point(id => id.is_before(app.cursor.line))
  ui.with_size((columns, rows) => {
    chosen = ui.list("verses", ids.size, position, at => {
      cursor: Size? = if at == position { app.cursor.syllable } else { none }
      is_being_typed = app.draft is not none and ids[at].verse == app.cursor.line.verse
      line_view.show(app.psalm, ids[at], cursor, (columns, rows), is_being_typed)
    })

    if chosen != position and app.draft is none { app.go_to(ids[chosen]) }
  })
}

fn verse_input(edit app: App) {
  draft = app.draft else return

  // The list mustn't take the keys after Tab or a click.
  if not ui.has_focus("verse") { ui.focus("verse") }

  // Unlike a text input, a command input says where its cursor is, which the marks depend on.
  var editor = copy draft.editor
  is_submitted = ui.command_input(
    "verse",
    edit editor,
    "Type or paste a verse, with * between its halves",
    max_rows: 4,
  )
  app.retype(editor, :typing)
  if is_submitted { app.submit_verse() }
  if ui.is_pressed(:escape) { app.stop_typing() }
  ui.label("Enter ends the verse  Esc stops typing", style: ui.theme().muted)
}

fn commands(edit app: App) {
  var hints = List<tui.Run>()
  for command in Command.all {
    if ui.is_pressed(:char(command.key)) { run(edit app, command) }
    hints.push(tui.Run { text: "{command.key}", style: Style { bold: true } })

    // No-break spaces keep a key on the same row as its label.
    hints.push(tui.Run {
      text: " {command.label}".replace(" ", "\u{a0}") + "  ",
      style: ui.theme().muted,
    })
  }

  if ui.is_pressed(:left) { app.step(-1) }
  if ui.is_pressed(:right) { app.step(1) }
  ui.styled_text(hints)
}
