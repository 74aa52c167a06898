// What's in a psalm's file, and when. rescue.tests has a file that can't be saved.
import tasks
import server/scenarios { HostProcess, becomes_true, read_file, write_file }
import ./verse { Verse }
import ./testing/key
import ./testing/machine {
  Exit, end_desk, leave, open_desk, press, saved_marks, saved_psalm, with_desk,
}
import ./testing/samples

test "the last key's work is saved, however the editor is left" with scenarios {
  exit = each(Exit.quit, :ctrl_c, :hangup)
  with_desk(() => {
    desk = open_desk("23.json")
    press(desk, "|", "‖")
    end_desk(desk, exit)
    expect saved_marks("23.json") == 1
  })
}

test "a verse that's half typed survives Ctrl-C" with scenarios {
  with_desk(() => {
    desk = open_desk("new.json")
    desk.type_text("Praise the Lord{key.ctrl_c}")
    expect desk.wait_for_exit(2s) == 130 and read_file("new.json") == read_file("half.json")
  })
}

test "the blank verse that Enter begins isn't saved" with scenarios {
  with_desk(() => {
    desk = open_desk("new.json")
    press(desk, "Praise the Lord\r", "Praise the | Lord")
    expect becomes_true(2s, () => read_file("new.json") == read_file("half.json"))
  })
}

table Typing   | keys: Str {
  add          | "a"
  insert       | "i"
  retype       | "e"
  word         | "Sing "
  star         | "*"
  erase_before | key.erase_before
  enter        | "\r"
}

type Typings = List<Typing> where it.size <= 6

test "after a pause, the file is just as it would be if the editor were closed" (typings: Typings)
    with scenarios {
  set_time_limit(120s)
  with_desk(() => {
    desk = open_desk("23.json")
    desk.type_text(typings.map(typing => typing.keys).join(""))
    _ = tasks.sleep(2s)
    while_open = read_file("23.json")
    expect leave(desk, :ctrl_c) == 130 and read_file("23.json") == while_open
  })
}

// Makes three.json, with an accent by hand in its second verse, and leaves the cursor there.
fn open_three() -> (HostProcess, Psalm) {
  three = samples.psalm_of(["Praise the Lord", "7 Sing to the Lord * O my soul", "Bless his name"])
  write_file("three.json", three.to_json())
  desk = open_desk("three.json")
  desk.type_text("{key.down.repeat(2)}^")
  expect becomes_true(2s, () => saved_marks("three.json") == 1)
  (desk, saved_psalm("three.json"))
}

test "an erased verse is still in the file, however the desk ends" with scenarios {
  exit = each(Exit.ctrl_c, :hangup, :term, :kill)
  with_desk(() => {
    (desk, marked) = open_three()
    press(desk, "e{key.erase_before}", "Undo it afterward")
    _ = tasks.sleep(3s)
    end_desk(desk, exit)
    expect saved_psalm("three.json") == marked
  })
}

test "Esc or Enter removes an erased verse, and undo brings it back" with scenarios {
  (ending, is_undone) = (each(key.escape, "\r"), each(false, true))
  with_desk(() => {
    (desk, marked) = open_three()
    press(desk, "e{key.erase_before}{ending}", "The edit removed")
    if is_undone { desk.type_text("u") }
    end_desk(desk, :ctrl_c)
    expect saved_psalm("three.json").verses
      == if is_undone { marked.verses } else { [marked.verses[0], marked.verses[2]] }
  })
}

test "an erased verse is put back at once, if the file had only some of it" with scenarios {
  with_desk(() => {
    (desk, marked) = open_three()
    desk.type_text("e{key.erase_word.repeat(7)}")
    expect becomes_true(2s, () => saved_psalm("three.json").verses[1].value.text() == "7 Sing")
    desk.type_text(each(key.erase_before, key.erase_word))
    _ = tasks.sleep(50ms)
    end_desk(desk, :kill)
    expect saved_psalm("three.json") == marked
  })
}

table Retyping | keys: Str {
  erase_before | key.erase_before
  erase_word   | key.erase_word
  backspace    | key.backspace
  word         | "Sing"
  star         | "*"
  space        | " "
  pause        | ""
}

type Retypings = List<Retyping> where it.size <= 12

// While a verse is being typed, q is only a letter.
type Interruption = Exit where it is not :quit

// Takes the step, and keeps `box` as the text that's being typed.
fn retype(desk: HostProcess, edit box: Text, step: Retyping) {
  desk.type_text(step.keys)
  match step {
    :erase_before => box.clear()
    :erase_word => box.truncate((box.trim_end().find_last(' ') else -1) + 1)
    :backspace => _ = box.pop()
    :word | :star | :space => box.add(step.keys)
    :pause => _ = tasks.sleep(1s)
  }
}

test "however an edit is cut short, the file has the box's words, or else the verse as it was" (
  steps: Retypings,
  erases_words: Bool,
  exit: Interruption,
) with scenarios {
  set_time_limit(120s)
  with_desk(() => {
    (desk, marked) = open_three()
    var box = marked.verses[1].value.text()
    desk.type_text("e")

    // That many take all of its words, and leave its number.
    for step in steps + List.filled(if erases_words { 8 } else { 0 }, Retyping.erase_word) {
      retype(desk, edit box, step)
    }

    // A kill may lose the last moment's typing, but it can't leave a verse half erased.
    typed = Verse.parse(box)
    _ = tasks.sleep(if typed.words().is_empty() { 50ms } else { 1s })
    end_desk(desk, exit)

    saved = saved_psalm("three.json")
    if typed.words().is_empty() {
      expect saved == marked
    } else {
      expect saved.verses.map(each => each.value.text())
        == ["Praise the Lord", typed.text(), "Bless his name"]
    }
  })
}
