// pointing FILE
//
// Edits the psalm in FILE, or prints its sheet.
import cli
import io
import screen_io { ScreenIo }
import terminal
import extra/term_ui as ui
import ./app { App, SheetRequest }
import ./autosave { Autosave }
import ./sheet
import ./storage { ChangedElsewhere, PsalmFile, SheetFile }
import ./view

// Points a psalm for chanting. FILE is created if it's missing, and saved as you work.
data Options {
  file: cli.File,
  print: Bool,        // write the sheet to standard output, without opening the editor
  borrow: cli.File?,  // copy another psalm's taught words and chants into this one
} where not (print and borrow is not none), "--borrow can't be used with --print"

Options is cli.Cli { file as "FILE", borrow as "--borrow OTHER" }

// How long the program has to finish after a signal such as SIGTERM.
const time_to_stop = 5s

type State { app: App, autosave: Autosave, sheet_file: SheetFile }

fn print_sheet(path: Path) -> u8 {
  source = storage.load(path) catch e { return io.report(1, "pointing: can't read the psalm: {e}") }
  io.write_stdout(sheet.render(source)) catch e {
    return io.report(1, "pointing: can't print: {e}")
  }

  flagged = source.flagged().size
  if flagged > 0 { io.report(3, "pointing: flagged lines: {flagged}") } else { 0 }
}

fn write_sheet(stem: Str, request: SheetRequest, edit file: SheetFile, edit app: App) {
  name = "{stem}.sheet.txt"
  file.save("./{name}", sheet.render(app.psalm), replaces_any: request is :confirmed) catch e {
    return match e {
      ChangedElsewhere(_) => app.dialog = :replace_sheet(name)
      io.Error(reason) => app.tell("Can't write the sheet: {reason}")
    }
  }

  flagged = app.psalm.flagged().size
  warning = if flagged == 0 { "" } else { ", with {flagged.with_noun("line", "lines")} flagged" }
  app.tell("The sheet is in {name}{warning}.")
}

// Takes over the terminal, runs the view until it ends, and then puts the terminal back.
fn run_on_screen(file: cli.File, edit state: State) -> ui.Ending {
  (path, stem) = (file.path(), stem_of(file))
  (ending, received) = terminal.full_screen(time_to_stop, screen => with ScreenIo = screen.io() {
    options = ui.Options { theme: view.theme }
    ui.run(edit state, options, (edit current, edit provider) => with ui.View = edit provider {
      view.show(edit current.app)
      if current.app.sheet_request.take() is some(request) {
        write_sheet(stem, request, edit current.sheet_file, edit current.app)
      }

      current.autosave.keep_up(path, current.app)
    })
  })

  // If a signal stopped the program, it exits by that signal once main has returned.
  if received is some(signal) { Signals.exit_with_signal(signal) }
  ending
}

// Names the files that are made from this psalm's, in the working folder.
fn stem_of(file: cli.File) -> Text {
  (whole, name) = file.text().cut_last('/')
  (name else whole).trim_suffix(".json")
}

fn edit_psalm(options: Options) -> u8 {
  path = options.file.path()
  file = PsalmFile.open(path) catch e { return io.report(1, "pointing: can't read the psalm: {e}") }
  var opened = file.saved
  if options.borrow is some(other) {
    lender = storage.load(other.path()) catch e {
      return io.report(1, "pointing: can't borrow: {e}")
    }

    opened.borrow_from(lender)
  }

  var state = State {
    app: App.new(opened),
    autosave: Autosave.new(file),
    sheet_file: SheetFile.new(),
  }

  // 130 is how a shell reports Ctrl-C.
  exit_code: u8 = (if run_on_screen(options.file, edit state) is :quit { 0 } else { 130 }) catch e {
    io.report(1, "pointing: can't use the terminal: {e}")
  }

  is_saved = state.autosave.finish(path, stem_of(options.file), state.app)
  if is_saved { exit_code } else { 1 }
}

pub fn main() -> u8 {
  options = cli.read<Options>("pointing") catch e { return cli.report(e) }
  if options.print { print_sheet(options.file.path()) } else { edit_psalm(options) }
}
