// Placing and lifting hand marks. dagger.tests has f, refrain.tests has m, and lesson.tests has w.
import ../pointing
import ../testing/driver { Desk }
import ../testing/key
import ../testing/samples { marks_of }

test "a hand-placed mark moves the closing, and can be lifted, undone and redone" {
  var desk = Desk.new(samples.shepherd())
  desk.press("{key.left}^")
  expect desk.screen.contains("The Lord is | my shep-herd;")
  desk.press("|")
  expect desk.screen.contains("The Lord is ‖ my shep-herd;")
  desk.press("x")
  expect desk.app.psalm == samples.shepherd()
  desk.press("uuurr")
  expect desk.screen.contains("The Lord is ‖ my shep-herd;")
  desk.press("|r")
  expect desk.screen.contains("There's nothing to redo.")
}

test "a mark that can't be obeyed stays in its flagged line, which n finds" {
  var desk = Desk.new(samples.shepherd())
  desk.press("n")
  expect desk.screen.contains("No line is flagged.")
  desk.press("{key.left}|{key.down}{key.down}n")
  expect desk.screen.contains("The Lord is ‖ my shepherd;") and desk.highlighted == "my"
  expect desk.screen.contains("1 line flagged") and not desk.screen.contains("No line")
  expect desk.screen.contains("! the hand-placed marks don't fit this chant")
}

fn Verse.toggle_at(edit self, at: Size, kind: MarkKind) {
  @toggle_mark(:first, pointing.syllables_of(@first, Map())[at], kind)
}

test "a second bar moves the first, and a second press lifts a mark" {
  var verse = Verse.parse("The Lord is my shepherd")
  verse.toggle_at(1, :bar)
  verse.toggle_at(1, :accent)
  verse.toggle_at(5, :accent)
  verse.toggle_at(5, :bar)
  expect marks_of([verse]) == ["Lord accent 0", "shepherd accent 4", "shepherd bar 4"]

  verse.toggle_at(5, :accent)
  expect marks_of([verse]) == ["Lord accent 0", "shepherd bar 4"]
  verse.clear_marks(:first)
  expect verse.mark_count() == 0
}
