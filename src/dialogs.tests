import ./testing/driver { Desk }
import ./testing/key
import ./testing/samples

test "the help fits the screen, and takes no commands" {
  var desk = Desk.new(samples.shepherd())
  desk.press("?d")
  expect desk.screen.contains("Reading a line") and desk.screen.contains("saved as you go")
  expect desk.screen.contains("Put the † after") and desk.screen.contains("Intone no verse")
  expect desk.screen.contains("m       Copy your marks in this line to its repeats, so they match.")
  desk.press(key.escape)
  expect desk.app.dialog is none and desk.app.psalm == samples.shepherd()
}

test "Esc drops a title, and Enter tidies its spaces and is one step for undo" {
  var desk = Desk.new(samples.psalm_of([samples.shepherd_verse]))
  desk.press("tPsalm 23{key.escape}")
  expect desk.screen.contains("Untitled") and not desk.screen.contains("Psalm 23")
  desk.press("u")
  expect desk.screen.contains("There's nothing to undo.")

  desk.press("t  Psalm   23 \r")
  expect desk.app.psalm.title == "Psalm 23" and desk.screen.contains("Psalm 23")
  desk.press("u")
  expect desk.screen.contains("Untitled")
}
