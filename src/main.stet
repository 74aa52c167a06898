// pointing FILE
//
// Edits the psalm in FILE, or prints its sheet.
import cli
import io
import screen_io { ScreenIo }
import terminal
import extra/term_ui as ui
import ./app { App }
import ./sheet
import ./storage { PsalmFile }
import ./view

// Points a psalm for chanting. FILE is created if it's missing, and saved as you work.
data Options {
  file: cli.File,
  print: Bool,  // write the sheet to standard output, without opening the editor
}

Options is cli.Cli { file as "FILE" }

// How long the program has to finish after a signal such as SIGTERM.
const time_to_stop = 5s

fn print_sheet(path: Path) -> u8 {
  source = storage.load(path) catch e { return io.report(1, "pointing: can't read the psalm: {e}") }
  io.write_stdout(sheet.render(source)) catch e {
    return io.report(1, "pointing: can't print: {e}")
  }

  flagged = source.flagged().size
  if flagged > 0 { io.report(3, "pointing: flagged lines: {flagged}") } else { 0 }
}

// Takes over the terminal, runs the view until it ends, and then puts the terminal back.
fn run_on_screen(edit app: App) -> ui.Ending {
  (ending, received) = terminal.full_screen(time_to_stop, screen => with ScreenIo = screen.io() {
    options = ui.Options { theme: view.theme, uses_alt: false }
    ui.run(edit app, options, (edit draft, edit provider) => with ui.View = edit provider {
      view.show(edit draft)
    })
  })

  // If a signal stopped the program, it exits by that signal once main has returned.
  if received is some(signal) { Signals.exit_with_signal(signal) }
  ending
}

fn main() -> u8 {
  options = cli.read<Options>("pointing") catch e { return cli.report(e) }
  if options.print { return print_sheet(options.file.path()) }

  file = PsalmFile.open(options.file.path()) catch e {
    return io.report(1, "pointing: can't read the psalm: {e}")
  }

  var app = App.new(file.saved)
  ending = run_on_screen(edit app) catch e {
    return io.report(1, "pointing: can't use the terminal: {e}")
  }

  match ending {
    :quit => 0
    :interrupted => 130  // as a shell reports Ctrl-C
  }
}
