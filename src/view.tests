import ./psalm { Psalm }
import ./testing/driver { Desk }
import ./testing/key
import ./testing/samples

test "the screen shows the chant, the pointed verses and the keys" {
  desk = Desk.new(samples.shepherd())
  expect desk.screen.contains("C: ^D (C) (C) ~C  *  C: B C ^A (G) (G) ~G")
  expect desk.screen.contains("The Lord is my | shep-herd; *")
  expect desk.screen.contains("m mark repeats") and desk.screen.contains("q quit")
}

test "a hand-placed mark moves the closing, and can be lifted, undone and redone" {
  var desk = Desk.new(samples.shepherd())
  desk.press("{key.left}^")
  expect desk.screen.contains("The Lord is | my shep-herd;")
  desk.press("|")
  expect desk.screen.contains("The Lord is ‖ my shep-herd;")
  desk.press("x")
  expect desk.app.psalm == samples.shepherd()
  desk.press("uuurr")
  expect desk.screen.contains("The Lord is ‖ my shep-herd;")
  desk.press("|r")
  expect desk.screen.contains("There's nothing to redo.")
}

test "a mark that can't be obeyed stays in its flagged line, which n finds" {
  var desk = Desk.new(samples.shepherd())
  desk.press("n")
  expect desk.screen.contains("No line is flagged.")
  desk.press("{key.left}|{key.down}{key.down}n")
  expect desk.screen.contains("The Lord is ‖ my shepherd;") and desk.highlighted == "my"
  expect desk.screen.contains("1 line flagged") and not desk.screen.contains("No line")
  expect desk.screen.contains("! the hand-placed marks don't fit this chant")
}

test "marks are proposed as a verse is typed" {
  var desk = Desk.new(Psalm.new())
  desk.press("O come, let us sing")
  expect desk.screen.contains("O come, let us | sing")
  expect not desk.screen.contains("missing") and not desk.screen.contains("flagged")
  desk.press(" unto the Lord *\t let us rejoice")
  expect desk.screen.contains("let us sing unto the | Lord *")
    and desk.screen.contains("let | us re-joice")
  desk.press("\rquiet\r\r")
  expect desk.verses() == ["O come, let us sing unto the Lord * let us rejoice", "quiet"]
  expect desk.app.draft is none
}

test "verses are inserted, added and deleted at the cursor" {
  var desk = Desk.new(samples.psalm_of(["two", "four"]))
  desk.press("athree{key.escape}")
  desk.press("{key.up}ione{key.escape}")
  expect desk.verses() == ["one", "two", "three", "four"]
  desk.press("ddddd|^xmn{key.left}{key.down}")
  expect desk.verses().is_empty()
  desk.press("uu")
  expect desk.verses() == ["three", "four"]
}

test "a hyphened word is shown and edited as it was typed" {
  typed = "The Lord is my shep-herd; * therefore can I lack no-thing."
  var desk = Desk.new(samples.psalm_of([typed]))
  expect desk.screen.contains("my | shep-herd; *") and desk.screen.contains("| I lack no-thing.")
  desk.press("e")
  expect desk.screen.contains(typed)
}

test "a line with a second star is counted and found, and keeps its marks" {
  var desk = Desk.new(samples.psalm_of(["Praise the Lord * O my soul praise his holy name."]))
  desk.press("{key.down}|e{key.left.repeat(21)}* \r{key.up}n")
  expect desk.screen.contains("1 line flagged") and desk.screen.contains("a verse has only one *")
  expect desk.screen.contains("O my soul * praise his ‖ holy name.") and desk.highlighted == "ho"
}

test "the arrows, n and the count of flags take a flex line as a line of its own" {
  var desk = Desk.new(samples.psalm_of([samples.wings]))
  expect desk.highlighted == "wings," and desk.screen.contains("his | wings, †")
  desk.press("{key.right}{key.left}|{key.down}")
  expect desk.highlighted == "feath-" and desk.screen.contains("1 line flagged")
  desk.press("{key.left.repeat(20)}|{key.down}")
  expect desk.screen.contains("2 lines flagged")
  desk.press("n")
  expect desk.highlighted == "his"
  desk.press("n")
  expect desk.highlighted == "and"
}

test "a word is taught in the line after a flex" {
  var desk = Desk.new(samples.psalm_of(["Praise the Lord † I will trust in thee * O my soul"]))
  desk.press("{key.down}{key.right.repeat(2)}w h")
  expect samples.singing(desk.app.psalm, :first) == "I will trust in | thee=^D~C"
}
