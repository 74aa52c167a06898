// What the desk says when typing removes something, or leaves it out.
import ./chant { Side }
import ./psalm { Psalm }
import ./word { Word }
import ./testing/driver { Desk }
import ./testing/edits { Shorts, Strokes, end_edit, marked_throughout }
import ./testing/key
import ./testing/samples

test "erasing a marked word gives a warning, and typing it again restores the mark" {
  var desk = Desk.new(samples.psalm_of(["Praise the Lord"]))
  desk.press("|e{key.backspace}")
  expect desk.screen.contains("This edit removes 1 hand-placed mark.")
  desk.press("d!\r")
  expect desk.screen.contains("Praise the ‖ Lord!") and desk.app.notice.is_empty()
  desk.press("e{key.erase_word}King\r")
  expect desk.screen.contains("The edit removed 1 hand-placed mark.")
  desk.press("u")
  expect desk.screen.contains("Praise the ‖ Lord!")
}

test "moving a word that was stressed in one place gives a warning" {
  var desk = Desk.new(samples.psalm_of(["I will trust in thee"]))
  desk.press("{key.right.repeat(2)}w he{key.erase_word}{key.erase_word}{key.to_start}In thee ")
  expect desk.screen.contains("This edit removes 1 hand-set reading.")
  desk.press("\r")
  expect desk.screen.contains("The edit removed 1 hand-set reading.")
}

test "one warning names both a lost mark and a lost reading, and one undo brings both back" {
  var desk = Desk.new(samples.psalm_of(["I will trust in thee * O my soul"]))
  desk.choose("thee")
  desk.press("w h^")
  marked = desk.app.psalm
  desk.press("e{key.left.repeat(" * O my soul".size)}{key.erase_word}")
  lost = "1 hand-placed mark and 1 hand-set reading"
  expect desk.app.notice == "This edit removes {lost}. Undo it afterward with u."
  desk.press("\r")
  expect desk.app.notice == "The edit removed {lost}. Undo it with u."
  desk.press("u")
  expect desk.app.psalm == marked
}

test "a paste that removes a mark says how to undo it from the next verse's box" {
  var desk = Desk.new(samples.psalm_of(["Praise the Lord"]))
  desk.press("|e{key.paste("s\r")}")
  expect desk.screen.contains("The edit removed 1 hand-placed mark. Undo it with Esc and then u.")
  desk.press(key.escape)
  desk.press("u")
  expect desk.screen.contains("Praise the ‖ Lord")
}

test "a | that's typed or pasted isn't shown as a bar, and she's told" {
  var desk = Desk.new(Psalm.new())
  desk.press(key.paste("The Lord is | my shepherd * can I | lack no|thing\r"))
  expect desk.screen.contains("The Lord is my | shep-herd *")
  expect desk.screen.contains("can | I lack noth-ing")
  expect desk.screen.contains("A typed | is left out.")
}

type Handwork = mark | reading | both

test "an edit gives a warning just when it removes something that was set by hand" (
  first: Shorts,
  second: Shorts,
  strokes: Strokes,
  handwork: Handwork,
) {
  set_time_limit(120s)
  var original = marked_throughout(first, second)
  for side in Side.all {
    for edit each in original.half(side) {
      if handwork is :mark { each.own_reading = none }
      if handwork is :reading { each.marks.clear() }
    }
  }

  var desk = Desk.editing(original)
  for stroke in strokes {
    desk.press(stroke.keys)
    if stroke is :verses { break }
  }

  end_edit(edit desk)

  // This doesn't name a word's fields, so it also covers any that are added.
  kept = desk.words()
    .count(each => each != Word { before: each.before, spelling: each.spelling, after: each.after })
  expect desk.screen.contains("The edit removed") == (kept < original.words().size)
}
