// The box's own undo and redo, which put each mark back with its text.
import ./psalm { Psalm }
import ./sheet
import ./word { MarkKind }
import ./testing/driver { Desk }
import ./testing/edits { Shorts, Stroke, edited, marked_throughout }
import ./testing/key
import ./testing/samples { marked_verse }

test "the input's own undo and yank bring back a word's mark" {
  twice = marked_verse("12 Lord * Lord", 0)
  expect edited(twice, "{key.left.repeat(4)}{key.erase_before}{each(key.undo, key.yank)}")
    == "^Lord Lord"
}

const with_him = "The Lord is with him * and all kings shall serve him"
const give_thanks = "O give thanks unto the Lord * and praise the name of the Lord"

test "erasing a second half and undoing that leaves a mark on its own copy of the word" {
  (text, at, kind) = each(
    (with_him, 4, MarkKind.accent),
    (with_him, 10, MarkKind.accent),
    (give_thanks, 5, MarkKind.bar),
  )
  var desk = Desk.editing(marked_verse(text, at, kind))
  marked = desk.app.psalm
  second = text.cut_text("* ").1 else panic("it has two halves")
  desk.press("{key.left.repeat(second.size)}{key.erase_after}{key.undo}\r")
  expect desk.app.psalm == marked and desk.app.notice.is_empty()
  if at == 4 {
    printed = sheet.render(desk.app.psalm)
    expect printed.contains("with | him") and printed.contains("all | kings shall serve him")
  }
}

table Return  | keys: Str       | is_undo: Bool {
  undo        | key.undo        | true
  undo_slash  | key.undo_slash  | true
  undo_hyphen | key.undo_hyphen | true
  redo        | key.redo        | false
}

type Revising = stroke(Stroke) | yank | back(Return)
type Revisings = List<Revising> where it.size <= 25

test "when the box's undo or redo brings back a text, every mark is where it was then" (
  first: Shorts,
  second: Shorts,
  start: u8,
  steps: Revisings,
) {
  set_time_limit(120s)
  var desk = Desk.editing(marked_throughout(first, second))
  opened = desk.app.psalm
  desk.press(key.left.repeat(start % (desk.box().size + 1)))

  var past = List<(Text, Psalm)>(), future = List<(Text, Psalm)>()
  for step in steps + List.filled(steps.size, Revising.back(:undo)) {
    var seen = (desk.box(), desk.app.psalm)
    desk.press(match step {
      :stroke(:verses) => continue  // That would end this verse's box.
      :stroke(stroke) => stroke.keys
      :yank => key.yank
      :back(pressed) => pressed.keys
    })

    if step is :back(pressed) {
      // One undo may take back several letters.
      while seen.0 != desk.box() {
        if pressed.is_undo { future.push(seen) } else { past.push(seen) }
        seen =
          (if pressed.is_undo { past.pop() } else { future.pop() }) else panic("it's a new text")
      }

      expect desk.app.psalm == seen.1
    } else if seen.0 != desk.box() {
      past.push(seen)
      future.clear()
    }
  }

  expect desk.app.psalm == opened
}
