// These tests run the real main on a simulated machine.
import server/scenarios { read_file, run_command, start_command }
import ./testing/machine { Exit, end_desk, open_desk, with_desk }

const leave_full_screen = "\x1b[?1049l"

test "only q is a success, and however the desk is left, the terminal is put back" with scenarios {
  exit = each(Exit.quit, :ctrl_c, :term)
  with_desk(() => {
    desk = open_desk("23.json")
    end_desk(desk, exit)
    expect desk.terminal_output().contains(leave_full_screen)
  })
}

test "it says so if there's no terminal" with scenarios {
  with_desk(() => {
    outcome = run_command("23.json")
    expect outcome.exit_code == 1 and outcome.stderr.contains("can't use the terminal")
  })
}

test "a file that isn't a psalm is left alone" with scenarios {
  with_desk(() => {
    desk = start_command("list", has_terminal: true)
    expect desk.wait_for_exit(2s) == 1 and read_file("list") == "milk"
  })
}
