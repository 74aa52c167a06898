// Types into the built program, PROGRAM, on a terminal of its own, and checks what it draws.
// It pastes as many verses as the whole Psalter has, and then as many again with a flex, which
// it marks all at once.
import exec
import io
import net
import settings
import tasks
import extra/tui

// Plays the program's output on `screen`, which is a terminal emulator, until that shows `text`.
fn wait_for(terminal: net.Conn, edit screen: tui.Pane, text: Str) {
  while not screen.frame(0).text().contains(text) {
    output = tasks.limit_waits(10s, () => terminal.next()) catch _ { none }
    _ = screen.push(output else panic("it didn't show {text}, but {screen.frame(0).text()}"))
  }
}

fn stop_typing(terminal: net.Conn, edit screen: tui.Pane) {
  terminal.add("\x1b".bytes)
  wait_for(terminal, edit screen, "quit")
}

fn main() {
  program = settings.program("PROGRAM") else panic("PROGRAM isn't set")
  options = exec.Start {
    input: :terminal,
    output: :terminal,
    rows: 24,
    columns: 80,
    input_permit: exec.any_input(),
  }

  :started(child) = exec.start("{program} new.json", options) else panic("it didn't start")
  terminal = Exec.stream(child, :input) else panic("it has no terminal")
  var screen = tui.Pane.new(80, 24, 0)
  wait_for(terminal, edit screen, "Tone 8G")
  terminal.add("Praise the Lord".bytes)
  wait_for(terminal, edit screen, "Praise the | Lord")
  terminal.add(" * O my soul\r".bytes)

  verse = "Thy word is a lantern unto my feet * and a light unto my paths.\n"
  terminal.add("\x1b[200~{verse.repeat(2500)}\x1b[201~".bytes)
  wait_for(terminal, edit screen, "unto my | feet")
  stop_typing(terminal, edit screen)
  terminal.add("\x1b[A|c\x1b[B\r".bytes)
  wait_for(terminal, edit screen, "Kept 1 hand-placed mark")
  terminal.add("p".bytes)
  wait_for(terminal, edit screen, "new.sheet.txt")
  if io.read_text("new.sheet.txt").count("paths.") != 2500 { panic("the sheet lacks verses") }

  divided = "He shall defend thee under his wings, †\nand thou shalt be safe * from the snare.\n"
  terminal.add("a\x1b[200~{divided.repeat(2500)}\x1b[201~".bytes)
  wait_for(terminal, edit screen, "wings, †")
  stop_typing(terminal, edit screen)
  terminal.add("oo".bytes)
  wait_for(terminal, edit screen, "All verses are intoned.")
  terminal.add("p".bytes)
  wait_for(terminal, edit screen, "new.sheet.txt")
  sheet = io.read_text("new.sheet.txt")
  if sheet.count("wings, †\n") != 2500 { panic("the sheet lacks flexes") }
  if sheet.count(" F  GA ") != 2500 { panic("the sheet lacks intonations") }

  terminal.add("^m".bytes)
  wait_for(terminal, edit screen, "2,499 lines changed.")
  terminal.add("m".bytes)
  wait_for(terminal, edit screen, "already match")
  terminal.add("q".bytes)

  // Read to the end, since it can't end while the terminal's buffer is full.
  while tasks.limit_waits(10s, () => terminal.next()) is not none {}
  if not exec.wait_for_end(child) is :exited(0) { panic("it didn't end cleanly") }
  if io.read_text("new.json").count("paths") != 2500 { panic("the file lacks verses") }
  if io.read_text("new.json").count(`"accent"`) != 2500 { panic("the file lacks copied marks") }
}
