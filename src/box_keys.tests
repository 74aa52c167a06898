// What she types into a box stays there, and never runs as a command.
import tasks
import server/scenarios { write_file }
import ./psalm { Psalm }
import ./testing/driver { Desk }
import ./testing/edits { Scraps, joined, typing_desk }
import ./testing/key
import ./testing/machine { open_desk, press, press_escape, saved_psalm, screen, with_desk }
import ./testing/samples { pasture_verse, shepherd_verse }

table Special | keys: Str {
  up          | key.up
  down        | key.down
  left        | key.left
  ctrl_left   | key.ctrl_left
  home        | key.home
  delete      | key.delete
  page_down   | key.page_down
  back_tab    | key.back_tab
  function    | key.f1
  click       | key.click(20, 5)
  wheel       | key.wheel_down(20, 5)
}

type Ascii = u8 where it < 128
type Input = key(Ascii) | special(Special) | pasted(Scraps)
type Inputs = List<Input> where it.size <= 12

fn Input.keys(self) -> Text {
  match self {
    :key(byte) => "{Char(byte)}"
    :special(special) => special.keys
    :pasted(scraps) => key.paste(joined(scraps))
  }
}

// Esc and Enter stop the typing, and Ctrl-C ends the desk. A Session can't resume after Ctrl-Z, so
// that key is tested below, on the real main.
fn check_typing_goes_on(edit desk: Desk, keys: Str) {
  if keys is key.escape | "\r" | key.ctrl_c | key.ctrl_z { return }

  earlier = desk.app.psalm
  desk.press(keys)
  desk.press("%")
  expect desk.app.draft is some(draft) and draft.editor.before_cursor.ends_with("%")
  expect desk.app.psalm == Psalm { ..earlier, verses: desk.app.psalm.verses }
  expect desk.verses().first() == shepherd_verse and desk.verses().last() == pasture_verse
  desk.press(key.backspace)
}

test "no key but Esc or Enter stops the typing" {
  var desk = typing_desk("e")
  check_typing_goes_on(edit desk, Input.key(Ascii(each(0..128))).keys())
}

test "nor does any run of keys, clicks and pastes" (inputs: Inputs, is_new: Bool) {
  set_time_limit(120s)
  var desk = typing_desk(if is_new { "a" } else { "e" })
  for input in inputs { check_typing_goes_on(edit desk, input.keys()) }
  expect desk.app.draft is not none
}

test "typing goes on after Ctrl-Z" with scenarios {
  with_desk(() => {
    desk = open_desk("new.json")
    desk.type_text("Praise the{key.ctrl_z}")
    _ = tasks.sleep(1s)
    desk.signal(:cont)
    _ = tasks.sleep(1s)
    press(desk, " Lord", "Praise the | Lord")
  })
}

// The keys that open each part of the desk, with the cursor inside a word if there's a box.
table Place  | keys: Str                        | has_box: Bool {
  verses     | ""                               | false
  verse      | "e{key.back}{key.back}"          | true
  title      | "tMy psalm{key.back}{key.back}"  | true
  chant_form | "cnMy chant{key.back}{key.back}" | true
  chant_menu | "c"                              | false
  lesson     | "w"                              | false
  help       | "?"                              | false
}

// What a terminal may send for Alt and each key, but for Esc, which it sends as two of those.
fn alt_keys() -> List<Text> {
  letters = List.filled_by(128, byte => "{Char(u8(byte))}").filter(sent => sent != key.escape)
  others = Special.all.filter(special => special is not :click | :wheel)
  plain = letters + others.map(special => Text(special.keys)) + ["é"]
  plain.map(sent => key.alt(sent)) + [key.alt_left, key.alt_right] + key.other_alt_codes
}

const word_keys: List<Text> = [
  key.alt("b"),
  key.alt("f"),
  key.alt("d"),
  key.alt(key.backspace),
  key.alt(key.left),
  key.alt_left,
  key.alt_right,
]

test "Alt with a key does nothing, but for moving or erasing by a word in a box" {
  set_time_limit(120s)
  place = each(Place.all)
  var desk = typing_desk(place.keys)
  var untouched = typing_desk(place.keys)
  for keys in alt_keys() {
    if place.has_box and word_keys.has(keys) { continue }
    desk.press(keys)
    expect (desk.screen, desk.highlighted) == (untouched.screen, untouched.highlighted)
    expect desk.app.psalm == untouched.app.psalm and not desk.session.has_quit()
  }

  // Nor has a box's cursor moved, or the focus.
  desk.press("%")
  untouched.press("%")
  expect desk.screen == untouched.screen
}

test "Alt moves or erases by a word in each box, which stays open" {
  (place, word) = each((Place.verse, "him"), (Place.title, "psalm"), (Place.chant_form, "chant"))
  (head, tail) = (word[..word.size - 2], word[word.size - 2..])
  at = each(0..word_keys.size)
  results = [" %{word}", " {word}%", " {head}% ", " %{tail}", " %{word}", " %{word}", " {word}%"]

  var desk = typing_desk(place.keys)
  desk.press("{word_keys[at]}%")
  expect desk.app.focus() is :verse_box | :field and desk.verses().size == 3
  expect desk.screen.replace("\n", " ").contains(results[at])
}

test "Alt and a letter moves or erases by a word in a box, and is never a command" with scenarios {
  with_desk(() => {
    write_file("p.json", samples.psalm_of([shepherd_verse, pasture_verse]).to_json())
    desk = open_desk("p.json")
    press(desk, "e{key.alt("b")}good ", "lack good nothing")
    expect screen(desk).contains("Esc stops typing")
    press_escape(desk)
    edited = samples.psalm_of([shepherd_verse.replace("lack", "lack good"), pasture_verse])
    expect saved_psalm("p.json") == edited

    desk.type_text("tPsalm{key.alt("d")}")
    _ = tasks.sleep(1s)
    expect screen(desk).contains("The sheet's heading")
    press_escape(desk)
    desk.type_text("{key.alt("d")}q")
    expect desk.wait_for_exit(2s) == 0 and saved_psalm("p.json") == edited
  })
}
