import ./testing/driver { Desk }
import ./testing/key
import ./testing/samples

test "the cursor lands on a line's bar, and stops at its ends" {
  var desk = Desk.new(samples.shepherd())
  expect desk.highlighted == "shep-"
  desk.press(key.right.repeat(3))
  expect desk.highlighted == "herd;"
  desk.press(key.down)
  expect desk.highlighted == "I"
  desk.press(key.up.repeat(2) + key.left.repeat(9))
  expect desk.highlighted == "The"
}

test "with no verses, the keys for a line do nothing, and e opens an empty box" {
  opened = samples.psalm_of(["105 {samples.shepherd_verse}"])
  var desk = Desk.new(opened)
  desk.press("d")
  expect desk.screen.contains("Verse 105 is deleted. Undo that with u.")

  for command in ["w", "f", "|", "^", "x", "m", "d"] {
    desk.press(command)
    expect desk.verses().is_empty() and desk.app.dialog is none and desk.app.notice.is_empty()
  }

  desk.press("e")
  expect desk.app.draft is some(draft) and draft.editor.text().is_empty()
  desk.press(key.escape)
  desk.press("u")
  expect desk.app.psalm == opened
}

test "every syllable is found again by its first letter, in whichever line it is" {
  source = samples.psalm_of([samples.wings, samples.shepherd_verse])
  for line in source.line_ids() {
    for syllable in 0..source.line(line).syllables.size {
      chosen = Cursor { line, syllable }
      expect chosen.chosen_letter(source) is some(id) and Cursor.on_letter(source, id) == chosen
    }
  }
}
