// These tests run the real main on a simulated machine.
import tasks
import server/scenarios {
  HostProcess, becomes_true, read_file, run_command, start_command, write_file,
}
import ./psalm { Psalm }
import ./verse { Verse }
import ./testing/driver
import ./testing/key
import ./testing/machine {
  Exit, end_desk, leave, open_desk, press, press_escape, rescued_name, saved_marks, saved_psalm,
  screen, with_desk,
}
import ./testing/samples { pasture_verse, shepherd_verse, titled }

const leave_full_screen = "\x1b[?1049l"

test "only q is a success, and however the desk is left, the terminal is put back" with scenarios {
  exit = each(Exit.quit, :ctrl_c, :term)
  with_desk(() => {
    desk = open_desk("23.json")
    end_desk(desk, exit)
    expect desk.terminal_output().contains(leave_full_screen)
  })
}

test "it says so if there's no terminal" with scenarios {
  with_desk(() => {
    outcome = run_command("23.json")
    expect outcome.exit_code == 1 and outcome.stderr.contains("can't use the terminal")
  })
}

test "--print says that a second star is a flag" with scenarios {
  with_desk(() => {
    verse = "Praise the Lord * O my soul * praise his holy name."
    write_file("103.json", samples.psalm_of([verse]).to_json())
    printed = run_command("103.json --print")
    expect printed.exit_code == 3 and printed.stdout.contains("! a verse has only one *")
  })
}

test "a file that isn't a psalm is left alone" with scenarios {
  with_desk(() => {
    desk = start_command("list", has_terminal: true)
    expect desk.wait_for_exit(2s) == 1 and read_file("list") == "milk"
  })
}

test "the last key's work is saved, however the editor is left" with scenarios {
  exit = each(Exit.quit, :ctrl_c, :hangup)
  with_desk(() => {
    desk = open_desk("23.json")
    press(desk, "|", "‖")
    end_desk(desk, exit)
    expect saved_marks("23.json") == 1
  })
}

test "work is saved as it's done, and a second desk can't overwrite it or lose its own"
    with scenarios {
  with_desk(() => {
    first = open_desk("23.json")
    second = open_desk("23.json")
    press(first, "|", "‖")
    expect becomes_true(1s, () => saved_marks("23.json") == 1)

    press(second, "|^", "NOT SAVED: another program has changed the file")
    expect leave(second, :quit) == 1 and saved_marks("23.json") == 1

    expect saved_marks(rescued_name(second) else panic("no copy was named")) == 2
  })
}

test "on a full disk, the work is printed at the end" with scenarios {
  with_desk(() => {
    desk = open_desk("23.json")
    scenarios.main_host().edit_disk(disk => disk.free_bytes = 0)
    press(desk, "|", "NOT SAVED")
    expect leave(desk, :quit) == 1 and saved_marks("23.json") == 0
    expect desk.terminal_output().contains(`{"kind":"bar","letter":0}`)
  })
}

test "a verse that's half typed survives Ctrl-C" with scenarios {
  with_desk(() => {
    desk = open_desk("new.json")
    desk.type_text("Praise the Lord{key.ctrl_c}")
    expect desk.wait_for_exit(2s) == 130 and read_file("new.json") == read_file("half.json")
  })
}

test "typing goes on after Ctrl-Z" with scenarios {
  with_desk(() => {
    desk = open_desk("new.json")
    desk.type_text("Praise the{key.ctrl_z}")
    _ = tasks.sleep(1s)
    desk.signal(:cont)
    _ = tasks.sleep(1s)
    press(desk, " Lord", "Praise the | Lord")
  })
}

test "the blank verse that Enter begins isn't saved" with scenarios {
  with_desk(() => {
    desk = open_desk("new.json")
    press(desk, "Praise the Lord\r", "Praise the | Lord")
    expect becomes_true(2s, () => read_file("new.json") == read_file("half.json"))
  })
}

table Typing   | keys: Str {
  add          | "a"
  insert       | "i"
  retype       | "e"
  word         | "Sing "
  star         | "*"
  erase_before | key.erase_before
  enter        | "\r"
}

type Typings = List<Typing> where it.size <= 6

test "after a pause, the file is just as it would be if the editor were closed" (typings: Typings)
    with scenarios {
  set_time_limit(120s)
  with_desk(() => {
    desk = open_desk("23.json")
    desk.type_text(typings.map(typing => typing.keys).join(""))
    _ = tasks.sleep(2s)
    while_open = read_file("23.json")
    expect leave(desk, :ctrl_c) == 130 and read_file("23.json") == while_open
  })
}

test "which verses are intoned is saved, and a flag that it brings is counted" with scenarios {
  with_desk(() => {
    verses = ["Blessed be the Lord * for evermore.", "Melchizedek is a priest * O praise the Lord."]
    write_file("110.json", samples.psalm_of(verses).to_json())
    expect run_command("110.json --print").exit_code == 0

    desk = open_desk("110.json")
    press(desk, "oo", "All verses are intoned.")
    end_desk(desk, :ctrl_c)
    printed = run_command("110.json --print")
    expect printed.exit_code == 3 and printed.stdout.contains(`! "Melchizedek" needs`)
    press(open_desk("110.json"), "o", "No verse is intoned.")
  })
}

test "--print counts a flex line's flag apart from the next line's" with scenarios {
  with_desk(() => {
    write_file("136.json", samples.psalm_of(["O Sihon † and Og * O praise the Lord."]).to_json())
    printed = run_command("136.json --print")
    expect printed.exit_code == 3 and printed.stderr == "pointing: flagged lines: 2\n"
  })
}

test "a bar that m copies from a flagged line is saved, and --print flags both" with scenarios {
  with_desk(() => {
    write_file("80.json", samples.turn_us_again().to_json())
    desk = open_desk("80.json")
    press(desk, "{key.left.repeat(6)}{key.right}|m", "1 line changed.")
    expect leave(desk, :quit) == 0 and saved_marks("80.json") == 2

    printed = run_command("80.json --print")
    expect printed.exit_code == 3 and printed.stderr == "pointing: flagged lines: 2\n"
    expect printed.stdout.count("Turn | us again") == 2
  })
}

// Makes three.json, with an accent by hand in its second verse, and leaves the cursor there.
fn open_three() -> (HostProcess, Psalm) {
  three = samples.psalm_of(["Praise the Lord", "7 Sing to the Lord * O my soul", "Bless his name"])
  write_file("three.json", three.to_json())
  desk = open_desk("three.json")
  desk.type_text("{key.down.repeat(2)}^")
  expect becomes_true(2s, () => saved_marks("three.json") == 1)
  (desk, saved_psalm("three.json"))
}

test "an erased verse is still in the file, however the desk ends" with scenarios {
  exit = each(Exit.ctrl_c, :hangup, :term, :kill)
  with_desk(() => {
    (desk, marked) = open_three()
    press(desk, "e{key.erase_before}", "Undo it afterward")
    _ = tasks.sleep(3s)
    end_desk(desk, exit)
    expect saved_psalm("three.json") == marked
  })
}

test "Esc or Enter removes an erased verse, and undo brings it back" with scenarios {
  (ending, is_undone) = (each(key.escape, "\r"), each(false, true))
  with_desk(() => {
    (desk, marked) = open_three()
    press(desk, "e{key.erase_before}{ending}", "The edit removed")
    if is_undone { desk.type_text("u") }
    end_desk(desk, :ctrl_c)
    expect saved_psalm("three.json").verses
      == if is_undone { marked.verses } else { [marked.verses[0], marked.verses[2]] }
  })
}

table Retyping | keys: Str {
  erase_before | key.erase_before
  erase_word   | key.erase_word
  backspace    | key.backspace
  word         | "Sing"
  star         | "*"
  space        | " "
  pause        | ""
}

type Retypings = List<Retyping> where it.size <= 12

// While a verse is being typed, q is only a letter.
type Interruption = Exit where it is not :quit

// Takes the step, and keeps `box` as the text that's being typed.
fn retype(desk: HostProcess, edit box: Text, step: Retyping) {
  desk.type_text(step.keys)
  match step {
    :erase_before => box.clear()
    :erase_word => box.truncate((box.trim_end().find_last(' ') else -1) + 1)
    :backspace => _ = box.pop()
    :word | :star | :space => box.add(step.keys)
    :pause => _ = tasks.sleep(1s)
  }
}

test "an erased verse is put back at once, if the file had only some of it" with scenarios {
  with_desk(() => {
    (desk, marked) = open_three()
    desk.type_text("e{key.erase_word.repeat(7)}")
    expect becomes_true(2s, () => saved_psalm("three.json").verses[1].value.text() == "7 Sing")
    desk.type_text(each(key.erase_before, key.erase_word))
    _ = tasks.sleep(50ms)
    end_desk(desk, :kill)
    expect saved_psalm("three.json") == marked
  })
}

test "however an edit is cut short, the file has the box's words, or else the verse as it was" (
  steps: Retypings,
  erases_words: Bool,
  exit: Interruption,
) with scenarios {
  set_time_limit(120s)
  with_desk(() => {
    (desk, marked) = open_three()
    var box = marked.verses[1].value.text()
    desk.type_text("e")

    // That many take all of its words, and leave its number.
    for step in steps + List.filled(if erases_words { 8 } else { 0 }, Retyping.erase_word) {
      retype(desk, edit box, step)
    }

    // A kill may lose the last moment's typing, but it can't leave a verse half erased.
    typed = Verse.parse(box)
    _ = tasks.sleep(if typed.words().is_empty() { 50ms } else { 1s })
    end_desk(desk, exit)

    saved = saved_psalm("three.json")
    if typed.words().is_empty() {
      expect saved == marked
    } else {
      expect saved.verses.map(each => each.value.text())
        == ["Praise the Lord", typed.text(), "Bless his name"]
    }
  })
}

const not_saved = "NOT SAVED: another program has changed the file"

// Makes p.json with the shepherd, and returns its desk and its bytes.
fn open_shepherd() -> (HostProcess, Text) {
  older = samples.psalm_of([shepherd_verse]).to_json()
  write_file("p.json", older)
  (open_desk("p.json"), older)
}

// Adds the pasture, and waits until it's saved.
fn add_pasture(desk: HostProcess) -> Psalm {
  both = samples.psalm_of([shepherd_verse, pasture_verse])
  desk.type_text("a{pasture_verse}{key.escape}")
  _ = tasks.sleep(1s)
  expect saved_psalm("p.json") == both
  both
}

test "if the file is replaced or emptied after the last save, the psalm is rescued" with scenarios {
  is_emptied = each(false, true)
  with_desk(() => {
    (desk, older) = open_shepherd()
    both = add_pasture(desk)
    theirs = if is_emptied { "" } else { older[..] }
    write_file("p.json", theirs)
    expect leave(desk, :quit) == 1 and read_file("p.json") == theirs
    expect run_command("{rescued_name(desk) else ""} --print").stdout == sheet.render(both)
  })
}

test "if the file is removed after the last save, it's written again" with scenarios {
  with_desk(() => {
    (desk, _) = open_shepherd()
    both = add_pasture(desk)
    scenarios.remove_file("p.json")
    expect leave(desk, :quit) == 0 and rescued_name(desk) is none
    expect read_file("p.json") == both.to_json()
  })
}

test "undo doesn't clear the warning that the file has changed" with scenarios {
  with_desk(() => {
    (desk, older) = open_shepherd()
    both = add_pasture(desk)
    write_file("p.json", older)
    press(desk, "|", not_saved)
    desk.type_text("u")
    _ = tasks.sleep(1s)
    expect screen(desk).contains(not_saved)
    expect leave(desk, :quit) == 1 and read_file("p.json") == older
    expect saved_psalm(rescued_name(desk) else "") == both
  })
}

test "a psalm that was only looked at isn't written anywhere" with scenarios {
  with_desk(() => {
    (desk, _) = open_shepherd()
    desk.type_text("{key.down}{key.left}{key.up}")
    write_file("p.json", "")
    expect leave(desk, :quit) == 0 and read_file("p.json") == "" and rescued_name(desk) is none
  })
}

table Work | keys: Str {
  look     | key.down
  open_box | "e\r"
  bar      | "|"
  verse    | "aSing\r\r"
  delete   | "d"
  undo     | "u"
}

type Sync = replace | empty | remove
type Happening = work(Work) | sync(Sync) | pause
type Happenings = List<Happening> where it.size <= 8
type OrderlyExit = Exit where it is not :kill

test "a psalm that was changed ends in its file or a named one, and nobody's writing is replaced" (
  happenings: Happenings,
  exit: OrderlyExit,
) with scenarios {
  set_time_limit(120s)
  with_desk(() => {
    (desk, older) = open_shepherd()
    opened = saved_psalm("p.json")

    // The twin takes the same keys, and has no file. `outside` is what the last sync left.
    var twin = driver.Desk.new(opened), is_changed = false, outside: Text? = older
    for happening in happenings {
      match happening {
        :work(work) => {
          if twin.app.psalm.verses.is_empty() and work is :open_box { continue }
          desk.type_text(work.keys)
          twin.press(work.keys)
          is_changed = is_changed or twin.app.psalm != opened
        }
        :sync(sync) => {
          outside = match sync {
            :replace => titled("a").to_json()
            :empty => ""
            :remove => none
          }

          write_file("p.json", outside else "")
          if outside is none { scenarios.remove_file("p.json") }
        }
        :pause => _ = tasks.sleep(1s)
      }

      _ = tasks.sleep(7ms)
    }

    is_rescued = is_changed and outside is not none and outside != older
    expect leave(desk, exit) == if is_rescued and exit is :quit | :ctrl_c { 1 } else { exit.code }

    work = twin.app.psalm.to_json()
    expect read_file("p.json") == if is_changed and not is_rescued { work } else { outside }
    expect rescued_name(desk).map(name => read_file(name) == work)
      == if is_rescued { true } else { none }
  })
}

test "Alt and a letter moves or erases by a word in a box, and is never a command" with scenarios {
  with_desk(() => {
    write_file("p.json", samples.psalm_of([shepherd_verse, pasture_verse]).to_json())
    desk = open_desk("p.json")
    press(desk, "e{key.alt("b")}good ", "lack good nothing")
    expect screen(desk).contains("Esc stops typing")
    press_escape(desk)
    edited = samples.psalm_of([shepherd_verse.replace("lack", "lack good"), pasture_verse])
    expect saved_psalm("p.json") == edited

    desk.type_text("tPsalm{key.alt("d")}")
    _ = tasks.sleep(1s)
    expect screen(desk).contains("The sheet's heading")
    press_escape(desk)
    desk.type_text("{key.alt("d")}q")
    expect desk.wait_for_exit(2s) == 0 and saved_psalm("p.json") == edited
  })
}
