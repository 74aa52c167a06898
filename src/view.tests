import ./driver { Desk, down, left, right, up }
import ./samples

test "the screen shows the chant, the pointed verses and the keys" {
  desk = Desk.new(samples.shepherd())
  expect desk.screen.contains("C: ^D (C) (C) ~C  *  C: B C ^A (G) (G) ~G")
  expect desk.screen.contains("The Lord is my | shep-herd; *")
  expect desk.screen.contains("q quit")
}

test "the cursor lands on a line's bar, and stops at its ends" {
  var desk = Desk.new(samples.shepherd())
  expect desk.highlighted == "shep-"
  desk.press(right.repeat(3))
  expect desk.highlighted == "herd;"
  desk.press(down)
  expect desk.highlighted == "I"
  desk.press(up.repeat(2) + left.repeat(9))
  expect desk.highlighted == "The"
}

test "a hand-placed mark moves the closing, and can be lifted, undone and redone" {
  var desk = Desk.new(samples.shepherd())
  desk.press("{left}^")
  expect desk.screen.contains("The Lord is | my shep-herd;")
  desk.press("|")
  expect desk.screen.contains("The Lord is ‖ my shep-herd;")
  desk.press("x")
  expect desk.app.psalm == samples.shepherd()
  desk.press("uuurr")
  expect desk.screen.contains("The Lord is ‖ my shep-herd;")
  desk.press("|r")
  expect desk.screen.contains("There's nothing to redo.")
}

test "a mark that can't be obeyed stays in its flagged line, which n finds" {
  var desk = Desk.new(samples.shepherd())
  desk.press("n")
  expect desk.screen.contains("No line is flagged.")
  desk.press("{left}|{down}{down}n")
  expect desk.screen.contains("The Lord is ‖ my shepherd;") and desk.highlighted == "my"
  expect desk.screen.contains("1 line flagged") and not desk.screen.contains("No line")
  expect desk.screen.contains("! the hand-placed marks don't fit this chant")
}
