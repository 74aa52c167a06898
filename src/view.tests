import ./testing/driver { Desk }
import ./testing/key
import ./testing/samples

test "the screen shows the chant, the pointed verses and the keys" {
  desk = Desk.new(samples.shepherd())
  expect desk.screen.contains("C: ^D (C) (C) ~C  *  C: B C ^A (G) (G) ~G")
  expect desk.screen.contains("The Lord is my | shep-herd; *")
  expect desk.screen.contains("m mark repeats") and desk.screen.contains("q quit")
}

test "a hyphened word is shown and edited as it was typed" {
  typed = "The Lord is my shep-herd; * therefore can I lack no-thing."
  var desk = Desk.new(samples.psalm_of([typed]))
  expect desk.screen.contains("my | shep-herd; *") and desk.screen.contains("| I lack no-thing.")
  desk.press("e")
  expect desk.screen.contains(typed)
}

test "a line with a second star is counted and found, and keeps its marks" {
  var desk = Desk.new(samples.psalm_of(["Praise the Lord * O my soul praise his holy name."]))
  desk.press("{key.down}|e{key.left.repeat(21)}* \r{key.up}n")
  expect desk.screen.contains("1 line flagged") and desk.screen.contains("a verse has only one *")
  expect desk.screen.contains("O my soul * praise his ‖ holy name.") and desk.highlighted == "ho"
}

test "the arrows, n and the count of flags take a flex line as a line of its own" {
  var desk = Desk.new(samples.psalm_of([samples.wings]))
  expect desk.highlighted == "wings," and desk.screen.contains("his | wings, †")
  desk.press("{key.right}{key.left}|{key.down}")
  expect desk.highlighted == "feath-" and desk.screen.contains("1 line flagged")
  desk.press("{key.left.repeat(20)}|{key.down}")
  expect desk.screen.contains("2 lines flagged")
  desk.press("n")
  expect desk.highlighted == "his"
  desk.press("n")
  expect desk.highlighted == "and"
}
