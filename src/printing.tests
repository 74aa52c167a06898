// Writing the sheet with --print and with p, and the question that p may ask. sheet.tests has what
// the sheet says.
import tasks
import server/scenarios { CommandResult, read_file, run_command, write_file }
import ./sheet
import ./testing/key
import ./testing/machine { end_desk, leave, open_desk, press, saved_psalm, screen, with_desk }
import ./testing/samples { shepherd_verse, titled }

const question = "Replace 23.sheet.txt?"
const written = "The sheet is in 23.sheet.txt"
const declined = "23.sheet.txt is left as it was"

test "--print writes the sheet, and says if it has flags" with scenarios {
  with_desk(() => {
    expect run_command("23.json --print")
      == CommandResult { stdout: sheet.render(samples.shepherd()) }

    flagged = run_command("half.json --print")
    expect flagged.exit_code == 3 and flagged.stderr == "pointing: flagged lines: 1\n"
    expect flagged.stdout.contains("Praise the | Lord")
    expect run_command("missing.json --print").exit_code == 1
  })
}

test "p writes the sheet under its title" with scenarios {
  with_desk(() => {
    desk = open_desk("./23.json")
    press(desk, "tPsalm 23\rp", "The sheet is in 23.sheet.txt.")
    expect read_file("23.sheet.txt") == sheet.render(titled("Psalm 23"))
    press(desk, "aAmen\r\rp", "23.sheet.txt, with 1 line flagged.")
  })
}

test "p says so if it can't write the sheet, which goes in the working folder" with scenarios {
  with_desk(() => {
    shepherd = samples.psalm_of([shepherd_verse])
    write_file("lent/23.json", shepherd.to_json())
    scenarios.main_host().edit_disk(disk => disk.folders["23.sheet.txt"] = true)
    desk = open_desk("lent/23.json")
    press(desk, "p", "Can't write the sheet")
    expect not screen(desk).contains(question)

    scenarios.main_host().edit_disk(disk => _ = disk.folders.swap_remove("23.sheet.txt"))
    press(desk, "p", written)
    expect leave(desk, :quit) == 0 and read_file("23.sheet.txt") == sheet.render(shepherd)
    paths = scenarios.main_host().edit_disk(disk => disk.files.keys())
    expect paths.filter(path => path.starts_with("lent/")) == ["lent/23.json"]
  })
}

fn annotate_sheet() -> Text {
  annotated = (read_file("23.sheet.txt") else "") + "Slower here\n"
  write_file("23.sheet.txt", annotated)
  annotated
}

test "p replaces its own sheet, but asks about one that she has written on" with scenarios {
  with_desk(() => {
    desk = open_desk("23.json")
    press(desk, "p", written)
    press(desk, "{key.left}|", "‖")
    press(desk, "p", "{written}, with 1 line flagged.")

    annotated = annotate_sheet()
    press(desk, "p", question)
    press(desk, "d", declined)
    expect read_file("23.sheet.txt") == annotated and screen(desk).contains("The Lord is")

    press(desk, "pd", declined)  // A key that's typed ahead is an answer too.
    press(desk, "py", written)
    expect leave(desk, :quit) == 0 and saved_psalm("23.json").verses.size == 2
    expect read_file("23.sheet.txt") == run_command("23.json --print").stdout
  })
}

test "p asks about an earlier desk's sheet, unless it's the same as the new one" with scenarios {
  with_desk(() => {
    for (keys, expected) in [("p", written), ("p", written), ("{key.left}|p"[..], question)] {
      desk = open_desk("23.json")
      press(desk, keys, expected)
      end_desk(desk, :ctrl_c)
      expect read_file("23.sheet.txt") == sheet.render(samples.shepherd())
    }
  })
}

table Answer | keys: Str {
  yes        | "y"
  capital    | "Y"
  no         | "n"
  delete     | "d"
  undo       | "u"
  print      | "p"
  quit       | "q"
  enter      | "\r"
  tab        | "\t"
  escape     | key.escape
  yank       | key.yank
  alt_y      | key.alt("y")
  alt_d      | key.alt("d")
  down       | key.down
}

type Title = a | b | c

// What's done to the sheet from outside. `swap` puts in one that the desk could have written.
type Meddling = annotate | empty | garble | swap(Title) | remove

type Printing = print(Answer) | retitle(Title) | meddle(Meddling) | reopen
type Printings = List<Printing> where it.size <= 12

fn sheet_bytes() -> List<u8>? { scenarios.read_file_bytes("23.sheet.txt") }

fn meddle(meddling: Meddling) {
  match meddling {
    :annotate => write_file("23.sheet.txt", concat([sheet_bytes() else [], " "]))
    :empty => write_file("23.sheet.txt", "")
    :garble => write_file("23.sheet.txt", [0xff, 0xfe])
    :swap(title) => write_file("23.sheet.txt", sheet.render(titled(title.name)))
    :remove => scenarios.remove_file("23.sheet.txt")
  }
}

test "p asks just when it would replace what this desk didn't last write, and only y lets it" (
  steps: Printings,
  last_answer: Answer,
) with scenarios {
  set_time_limit(120s)
  with_desk(() => {
    var current = titled("a"), ours: List<u8>? = none
    write_file("23.json", current.to_json())
    var desk = open_desk("23.json")
    for step in [Printing.print(:no)] + steps + [Printing.print(last_answer)] {
      match step {
        :print(answer) => {
          (found, fresh) = (sheet_bytes(), sheet.render(current).into_bytes())
          is_asked = found is not none and found != fresh and found != ours
          is_written = not is_asked or answer is :yes
          desk.type_text("p")
          _ = tasks.sleep(200ms)
          expect screen(desk).contains(question) == is_asked
          if is_asked {
            expect sheet_bytes() == found
            press(desk, answer.keys, if is_written { written } else { declined })
          }

          if is_written { ours = fresh }
          expect sheet_bytes() == if is_written { ours } else { found }
          expect screen(desk).contains(">  1") and not screen(desk).contains(question)
        }
        :retitle(title) => {
          desk.type_text("t{key.erase_before}{title.name}\r")
          current = titled(title.name)
        }
        :meddle(meddling) => meddle(meddling)
        :reopen => {
          end_desk(desk, :ctrl_c)
          (desk, ours) = (open_desk("23.json"), none)
        }
      }
    }

    end_desk(desk, :ctrl_c)
    expect saved_psalm("23.json") == current
  })
}
