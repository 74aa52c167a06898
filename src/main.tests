// These tests run the real main on a simulated machine.
import server/scenarios { read_file, run_command, start_command, write_file }
import ./testing/key
import ./testing/machine { Exit, end_desk, leave, open_desk, press, saved_marks, with_desk }
import ./testing/samples

const leave_full_screen = "\x1b[?1049l"

test "only q is a success, and however the desk is left, the terminal is put back" with scenarios {
  exit = each(Exit.quit, :ctrl_c, :term)
  with_desk(() => {
    desk = open_desk("23.json")
    end_desk(desk, exit)
    expect desk.terminal_output().contains(leave_full_screen)
  })
}

test "it says so if there's no terminal" with scenarios {
  with_desk(() => {
    outcome = run_command("23.json")
    expect outcome.exit_code == 1 and outcome.stderr.contains("can't use the terminal")
  })
}

test "--print says that a second star is a flag" with scenarios {
  with_desk(() => {
    verse = "Praise the Lord * O my soul * praise his holy name."
    write_file("103.json", samples.psalm_of([verse]).to_json())
    printed = run_command("103.json --print")
    expect printed.exit_code == 3 and printed.stdout.contains("! a verse has only one *")
  })
}

test "a file that isn't a psalm is left alone" with scenarios {
  with_desk(() => {
    desk = start_command("list", has_terminal: true)
    expect desk.wait_for_exit(2s) == 1 and read_file("list") == "milk"
  })
}

test "which verses are intoned is saved, and a flag that it brings is counted" with scenarios {
  with_desk(() => {
    verses = ["Blessed be the Lord * for evermore.", "Melchizedek is a priest * O praise the Lord."]
    write_file("110.json", samples.psalm_of(verses).to_json())
    expect run_command("110.json --print").exit_code == 0

    desk = open_desk("110.json")
    press(desk, "oo", "All verses are intoned.")
    end_desk(desk, :ctrl_c)
    printed = run_command("110.json --print")
    expect printed.exit_code == 3 and printed.stdout.contains(`! "Melchizedek" needs`)
    press(open_desk("110.json"), "o", "No verse is intoned.")
  })
}

test "--print counts a flex line's flag apart from the next line's" with scenarios {
  with_desk(() => {
    write_file("136.json", samples.psalm_of(["O Sihon † and Og * O praise the Lord."]).to_json())
    printed = run_command("136.json --print")
    expect printed.exit_code == 3 and printed.stderr == "pointing: flagged lines: 2\n"
  })
}

test "a bar that m copies from a flagged line is saved, and --print flags both" with scenarios {
  with_desk(() => {
    write_file("80.json", samples.turn_us_again().to_json())
    desk = open_desk("80.json")
    press(desk, "{key.left.repeat(6)}{key.right}|m", "1 line changed.")
    expect leave(desk, :quit) == 0 and saved_marks("80.json") == 2

    printed = run_command("80.json --print")
    expect printed.exit_code == 3 and printed.stderr == "pointing: flagged lines: 2\n"
    expect printed.stdout.count("Turn | us again") == 2
  })
}
