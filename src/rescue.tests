// Where a changed psalm ends up, when its file can't be saved or another program has changed it.
import tasks
import server/scenarios { HostProcess, becomes_true, read_file, run_command, write_file }
import ./psalm { Psalm }
import ./sheet
import ./testing/driver { Desk }
import ./testing/key
import ./testing/machine {
  Exit, leave, open_desk, press, rescued_name, saved_marks, saved_psalm, screen, with_desk,
}
import ./testing/samples { pasture_verse, shepherd_verse, titled }

const not_saved = "NOT SAVED: another program has changed the file"

// Makes p.json with the shepherd, and returns its desk and its bytes.
fn open_shepherd() -> (HostProcess, Text) {
  older = samples.psalm_of([shepherd_verse]).to_json()
  write_file("p.json", older)
  (open_desk("p.json"), older)
}

// Adds the pasture, and waits until it's saved.
fn add_pasture(desk: HostProcess) -> Psalm {
  both = samples.psalm_of([shepherd_verse, pasture_verse])
  desk.type_text("a{pasture_verse}{key.escape}")
  _ = tasks.sleep(1s)
  expect saved_psalm("p.json") == both
  both
}

test "on a full disk, the work is printed at the end" with scenarios {
  with_desk(() => {
    desk = open_desk("23.json")
    scenarios.main_host().edit_disk(disk => disk.free_bytes = 0)
    press(desk, "|", "NOT SAVED")
    expect leave(desk, :quit) == 1 and saved_marks("23.json") == 0
    expect desk.terminal_output().contains(`{"kind":"bar","letter":0}`)
  })
}

test "work is saved as it's done, and a second desk can't overwrite it or lose its own"
    with scenarios {
  with_desk(() => {
    first = open_desk("23.json")
    second = open_desk("23.json")
    press(first, "|", "‖")
    expect becomes_true(1s, () => saved_marks("23.json") == 1)

    press(second, "|^", not_saved)
    expect leave(second, :quit) == 1 and saved_marks("23.json") == 1

    expect saved_marks(rescued_name(second) else panic("no copy was named")) == 2
  })
}

test "if the file is replaced or emptied after the last save, the psalm is rescued" with scenarios {
  is_emptied = each(false, true)
  with_desk(() => {
    (desk, older) = open_shepherd()
    both = add_pasture(desk)
    theirs = if is_emptied { "" } else { older[..] }
    write_file("p.json", theirs)
    expect leave(desk, :quit) == 1 and read_file("p.json") == theirs
    expect run_command("{rescued_name(desk) else ""} --print").stdout == sheet.render(both)
  })
}

test "if the file is removed after the last save, it's written again" with scenarios {
  with_desk(() => {
    (desk, _) = open_shepherd()
    both = add_pasture(desk)
    scenarios.remove_file("p.json")
    expect leave(desk, :quit) == 0 and rescued_name(desk) is none
    expect read_file("p.json") == both.to_json()
  })
}

test "undo doesn't clear the warning that the file has changed" with scenarios {
  with_desk(() => {
    (desk, older) = open_shepherd()
    both = add_pasture(desk)
    write_file("p.json", older)
    press(desk, "|", not_saved)
    desk.type_text("u")
    _ = tasks.sleep(1s)
    expect screen(desk).contains(not_saved)
    expect leave(desk, :quit) == 1 and read_file("p.json") == older
    expect saved_psalm(rescued_name(desk) else "") == both
  })
}

test "a psalm that was only looked at isn't written anywhere" with scenarios {
  with_desk(() => {
    (desk, _) = open_shepherd()
    desk.type_text("{key.down}{key.left}{key.up}")
    write_file("p.json", "")
    expect leave(desk, :quit) == 0 and read_file("p.json") == "" and rescued_name(desk) is none
  })
}

table Work | keys: Str {
  look     | key.down
  open_box | "e\r"
  bar      | "|"
  verse    | "aSing\r\r"
  delete   | "d"
  undo     | "u"
}

type Sync = replace | empty | remove
type Happening = work(Work) | sync(Sync) | pause
type Happenings = List<Happening> where it.size <= 8
type OrderlyExit = Exit where it is not :kill

test "a psalm that was changed ends in its file or a named one, and nobody's writing is replaced" (
  happenings: Happenings,
  exit: OrderlyExit,
) with scenarios {
  set_time_limit(120s)
  with_desk(() => {
    (desk, older) = open_shepherd()
    opened = saved_psalm("p.json")

    // The twin takes the same keys, and has no file. `outside` is what the last sync left.
    var twin = Desk.new(opened), is_changed = false, outside: Text? = older
    for happening in happenings {
      match happening {
        :work(work) => {
          if twin.app.psalm.verses.is_empty() and work is :open_box { continue }
          desk.type_text(work.keys)
          twin.press(work.keys)
          is_changed = is_changed or twin.app.psalm != opened
        }
        :sync(sync) => {
          outside = match sync {
            :replace => titled("a").to_json()
            :empty => ""
            :remove => none
          }

          write_file("p.json", outside else "")
          if outside is none { scenarios.remove_file("p.json") }
        }
        :pause => _ = tasks.sleep(1s)
      }

      _ = tasks.sleep(7ms)
    }

    is_rescued = is_changed and outside is not none and outside != older
    expect leave(desk, exit) == if is_rescued and exit is :quit | :ctrl_c { 1 } else { exit.code }

    work = twin.app.psalm.to_json()
    expect read_file("p.json") == if is_changed and not is_rescued { work } else { outside }
    expect rescued_name(desk).map(name => read_file(name) == work)
      == if is_rescued { true } else { none }
  })
}
