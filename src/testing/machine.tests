// Runs the real main on a simulated machine, for the other tests.
import tasks
import extra/tui
import server/scenarios { HostProcess, becomes_true, read_file, start_command }
import ../main
import ../psalm { Psalm }
import ./key
import ./samples

// The machine starts with a pointed psalm, a flagged one, and a file that isn't a psalm.
pub fn with_desk(scene: fn()) {
  saved = samples.shepherd().to_json()
  unfinished = samples.psalm_of(["Praise the Lord"]).to_json()
  scenarios.run(
    main.main,
    autostart: false,
    files: [("23.json", saved), ("half.json", unfinished), ("list", "milk")],
    scene,
  )
}

pub fn screen(desk: HostProcess) -> Text {
  var pane = tui.Pane.new(80, 24, 0)
  _ = pane.push(desk.terminal_output().bytes)
  pane.frame(0).text()
}

// Types the keys, and waits for the screen to show the text.
pub fn press(desk: HostProcess, keys: Str, expected: Str) {
  desk.type_text(keys)
  expect becomes_true(2s, () => screen(desk).contains(expected))
}

// Presses Esc by itself.
pub fn press_escape(desk: HostProcess) {
  desk.type_text(key.escape)
  _ = tasks.sleep(1s)
}

pub fn open_desk(arguments: Str) -> HostProcess {
  desk = start_command(arguments, has_terminal: true)
  press(desk, "", "Tone 8G")
  desk
}

// The ways to end the desk, and the code that each leaves if nothing has failed.
pub table Exit | code: Int {
  quit         | 0
  ctrl_c       | 130
  hangup       | 129
  term         | 143
  kill         | 137
}

// Returns the desk's exit code, or none if it goes on running.
pub fn leave(desk: HostProcess, exit: Exit) -> Int? {
  match exit {
    :quit => desk.type_text("q")
    :ctrl_c => desk.type_text(key.ctrl_c)
    :hangup => desk.signal(:hup)
    :term => desk.signal(:term)
    :kill => desk.signal(:kill)
  }

  desk.wait_for_exit(2s)
}

pub fn end_desk(desk: HostProcess, exit: Exit) { expect leave(desk, exit) == exit.code }

pub fn saved_psalm(name: Str) -> Psalm {
  Psalm.from_json(read_file(name) else panic("{name} is missing")) catch _ {
    panic("{name} is damaged")
  }
}

pub fn saved_marks(name: Str) -> Int { samples.mark_count(saved_psalm(name)) }

// The file that the desk named as it ended.
pub fn rescued_name(desk: HostProcess) -> Text? {
  (try desk.terminal_output().cut_text("your psalm is in ").1).trim()
}
