// What she types into a box stays there, and never runs as a command.
import ./pasting
import ./psalm
import ./verse
import ./testing/driver { Desk }
import ./testing/key
import ./testing/samples { pasture_verse, shepherd_verse }

table Piece | text: Str {
  word      | "Sing"
  number    | "7 "
  star      | " * "
  dagger    | " †"
  space     | " "
  feed      | "\n"
  carriage  | "\r"
}

type Pieces = List<Piece> where it.size <= 6

fn text_of(pieces: Pieces) -> Text { pieces.map(piece => piece.text).join("") }

table Special | keys: Str {
  up          | key.up
  down        | key.down
  left        | key.left
  ctrl_left   | key.ctrl_left
  home        | key.home
  delete      | key.delete
  page_down   | key.page_down
  back_tab    | key.back_tab
  function    | key.f1
  click       | key.click(20, 5)
  wheel       | key.wheel_down(20, 5)
}

type Ascii = u8 where it < 128
type Input = key(Ascii) | special(Special) | pasted(Pieces)
type Inputs = List<Input> where it.size <= 12

fn Input.keys(self) -> Text {
  match self {
    :key(byte) => "{Char(byte)}"
    :special(special) => special.keys
    :pasted(pieces) => key.paste(text_of(pieces))
  }
}

// Opens a box on the second of three verses, or beside it, with `a`, `i` or `e`.
fn typing_desk(opening: Str) -> Desk {
  var desk = Desk.new(samples.psalm_of([shepherd_verse, "O sing * praise him", pasture_verse]))
  desk.press("{key.down.repeat(2)}{opening}")
  desk
}

// Esc and Enter stop the typing, and Ctrl-C ends the desk. A Session can't resume after Ctrl-Z, so
// main.tests has that key.
fn check_typing_goes_on(edit desk: Desk, keys: Str) {
  if keys is key.escape | "\r" | key.ctrl_c | key.ctrl_z { return }

  earlier = desk.app.psalm
  desk.press(keys)
  desk.press("%")
  expect desk.app.draft is some(draft) and draft.editor.before_cursor.ends_with("%")
  expect desk.app.psalm == psalm.Psalm { ..earlier, verses: desk.app.psalm.verses }
  expect desk.verses().first() == shepherd_verse and desk.verses().last() == pasture_verse
  desk.press(key.backspace)
}

test "no key but Esc or Enter stops the typing" {
  var desk = typing_desk("e")
  check_typing_goes_on(edit desk, Input.key(Ascii(each(0..128))).keys())
}

test "nor does any run of keys, clicks and pastes" (inputs: Inputs, is_new: Bool) {
  set_time_limit(120s)
  var desk = typing_desk(if is_new { "a" } else { "e" })
  for input in inputs { check_typing_goes_on(edit desk, input.keys()) }
  expect desk.app.draft is not none
}

table Opening | keys: Str | kept: Size | text: Str {
  add         | "a"       | 2          | ""
  insert      | "i"       | 1          | ""
  retype      | "e"       | 1          | "O sing * praise him"
}

test "lines that are pasted become verses, the next is typed after them, and each is one undo" (
  opening: Opening,
  before: Pieces,
  after: Pieces,
) {
  set_time_limit(120s)
  var desk = typing_desk("")
  (opened, verses) = (desk.app.psalm, desk.verses())
  pasted = "{text_of(before)}\r{text_of(after)}"
  desk.press(opening.keys + key.paste(pasted))
  expect desk.app.draft is some(draft) and draft.editor.text().is_empty()

  desk.press("Amen{key.escape}")
  added = pasting.split_text(opening.text + pasted.replace("\r\n", "\n").replace("\r", "\n"))
    .map(text => verse.Verse.parse(text).text())
  later = verses[if opening is :insert { 1 } else { 2 }..]
  expect desk.verses().filter(text => not text.is_empty())
    == verses[..opening.kept] + added.filter(text => not text.is_empty()) + ["Amen"] + later

  desk.press("uu")
  expect desk.app.psalm == opened
}

test "a paste with no box to go in changes nothing, and the screen says so" {
  var desk = typing_desk(each("", "?", "w", "c"))
  earlier = desk.app
  desk.press(key.paste(each("d", "d\rq\r")))
  expect desk.app.psalm == earlier.psalm and desk.app.dialog == earlier.dialog
  expect desk.app.draft is none and desk.screen.contains("nothing is being typed")
}

test "a paste goes into a dialog's field, with no notice" {
  var desk = typing_desk(each("t", "cn"))
  desk.press(key.paste("Ours\r"))
  expect desk.app.dialog is not none and desk.screen.contains("Ours") and desk.app.notice.is_empty()
}

// The keys that open each part of the desk, with the cursor inside a word if there's a box.
table Place  | keys: Str                        | has_box: Bool {
  verses     | ""                               | false
  verse      | "e{key.back}{key.back}"          | true
  title      | "tMy psalm{key.back}{key.back}"  | true
  chant_form | "cnMy chant{key.back}{key.back}" | true
  chant_menu | "c"                              | false
  lesson     | "w"                              | false
  help       | "?"                              | false
}

// What a terminal may send for Alt and each key, but for Esc, which it sends as two of those.
fn alt_keys() -> List<Text> {
  letters = List.filled_by(128, byte => "{Char(u8(byte))}").filter(sent => sent != key.escape)
  others = Special.all.filter(special => special is not :click | :wheel)
  plain = letters + others.map(special => Text(special.keys)) + ["é"]
  plain.map(sent => key.alt(sent)) + [key.alt_left, key.alt_right] + key.other_alt_codes
}

const word_keys: List<Text> = [
  key.alt("b"),
  key.alt("f"),
  key.alt("d"),
  key.alt(key.backspace),
  key.alt(key.left),
  key.alt_left,
  key.alt_right,
]

test "Alt with a key does nothing, but for moving or erasing by a word in a box" {
  set_time_limit(120s)
  place = each(Place.all)
  var desk = typing_desk(place.keys)
  var untouched = typing_desk(place.keys)
  for keys in alt_keys() {
    if place.has_box and word_keys.has(keys) { continue }
    desk.press(keys)
    expect (desk.screen, desk.highlighted) == (untouched.screen, untouched.highlighted)
    expect desk.app.psalm == untouched.app.psalm and not desk.session.has_quit()
  }

  // Nor has a box's cursor moved, or the focus.
  desk.press("%")
  untouched.press("%")
  expect desk.screen == untouched.screen
}

test "Alt moves or erases by a word in each box, which stays open" {
  (place, word) = each((Place.verse, "him"), (Place.title, "psalm"), (Place.chant_form, "chant"))
  (head, tail) = (word[..word.size - 2], word[word.size - 2..])
  at = each(0..word_keys.size)
  results = [" %{word}", " {word}%", " {head}% ", " %{tail}", " %{word}", " %{word}", " {word}%"]

  var desk = typing_desk(place.keys)
  desk.press("{word_keys[at]}%")
  expect desk.app.focus() is :verse_box | :field and desk.verses().size == 3
  expect desk.screen.replace("\n", " ").contains(results[at])
}
