import ./driver { Desk }
import ./samples
import ./sheet

table Press  | keys: Str {
  add        | "a"
  insert     | "i"
  retype     | "e"
  delete     | "d"
  bar        | "|"
  accent     | "^"
  clear      | "x"
  lesson     | "w"
  here       | "h"
  chants     | "c"
  next       | "n"
  title      | "t"
  undo       | "u"
  redo       | "r"
  hyphen     | "-"
  space      | " "
  star       | "*"
  enter      | "\r"
  tab        | "\t"
  escape     | "\x1b"
  backspace  | "\x7f"
  erase_word | "\x17"
  erase_line | "\x15"
  up         | "\x1b[A"
  down       | "\x1b[B"
  right      | "\x1b[C"
  left       | "\x1b[D"
  page_down  | "\x1b[6~"
  click      | "\x1b[<0;20;7M"
  words      | "\x1b[200~ İo\u{301}n’s Lord\x1b[201~"
  verses     | "\x1b[200~ sing\n\n7 Praise : the Lord\x1b[201~"
}

fn Desk.mark_count(self) -> Int { @app.psalm.verses.sum(each => each.value.mark_count()) }

type Presses = List<Press> where it.size <= 60
type Extent = Int where 1 <= it <= 100

test "whatever is pressed, no mark goes silently, and undo gets everything back" (
  presses: Presses,
  columns: Extent,
  rows: Extent,
) {
  set_time_limit(120s)
  var desk = Desk.new(samples.shepherd())
  desk.press("|{driver.down}{driver.right.repeat(2)}^")
  desk.session.resize((columns, rows))
  for press in presses {
    (earlier, marks) = (desk.app, desk.mark_count())
    desk.press(press.keys)
    if earlier.dialog is some(:chant_menu(_) | :chant_form(_)) {
      expect desk.app.psalm.verses == earlier.psalm.verses
    }

    was_asked = earlier.draft is none
      and earlier.dialog is none
      and press is :bar | :accent | :clear | :undo | :redo
    if desk.mark_count() < marks and not was_asked { expect desk.app.notice.contains("Undo") }
  }

  desk.press(driver.escape)
  expect Psalm.from_json(desk.app.psalm.to_json()) == desk.app.psalm
  expect sheet.render(desk.app.psalm).count("! ") == desk.app.psalm.flagged().size
  while not desk.app.past.is_empty() { desk.app.undo() }
  expect desk.app.psalm == samples.shepherd()
}
