// The `play` command's lines, prompts and colors. The game's own rules are tested in src/game/.
import server/scenarios { CommandResult, becomes_true, run_command, start_command }
import /src/main { with_tool }

test "play follows a script, and a line with a mistake changes nothing" with scenarios {
  with_tool(() => {
    script = "crank 2027-01-06\n\nnudge earth-2\nnudge mars+1 venus\nread\nquit\nhelp\n"
    played = run_command("play", input: script)
    expect played.exit_code == 0
    expect played.stderr == "orrery: \"venus\" isn't a nudge, such as mars+3 or venus-10\n"

    ending = """
      The date is 2027-01-06 (day 739986). 9 of the 10 wheels agree.
        Earth was nudged 2 teeth back.
      It's right. It takes 4 wheels to fool it, if you can find how.

      """
    expect played.stdout.ends_with(ending)
    expect run_command("play", input: "") == CommandResult {}
  })
}

test "play goes on past a blank line and an unknown order, and stops at quit" with scenarios {
  with_tool(() => {
    played = run_command("play", input: "\ndance\nread\nquit\nread\n")
    expected = """
      The date is 1969-07-20 (day 718997). All 10 wheels agree.
      It's right. It takes 4 wheels to fool it, if you can find how.

      """
    expect played.exit_code == 0 and played.stdout == expected
    expect played.stderr.lines().size == 1 and played.stderr.contains("uncover")
  })
}

test "help, and the reply to an unknown order, both name the game's orders" with scenarios {
  with_tool(() => {
    played = run_command("play", input: "help\ndance\n")
    for order in [
      "crank", "nudge", "set", "cover", "uncover", "read", "explain", "repair", "show", "quit",
    ] {
      expect played.stdout.lines().any(line => line.starts_with(order))
      expect played.stderr.contains(order)
    }
  })
}

test "on a terminal, play prompts and answers each line as it's typed" with scenarios {
  with_tool(() => {
    game = start_command("play", has_terminal: true)
    expect becomes_true(1s, () => game.terminal_output().ends_with("> "))
    game.type_text("explain\r")
    expect becomes_true(1s, () => game.terminal_output().contains("A date needs 7 wheels to win."))
    game.type_text("quit\r")
    expect game.wait_for_exit(1s) == 0
  })
}

test "play only uses color on a terminal, and only if NO_COLOR is unset or empty" with scenarios {
  with_tool(() => {
    expect not run_command("play", input: "show\n").stdout.contains("\u{1b}")

    (arguments, has_color) =
      each(("play", true), ("NO_COLOR=1 play", false), ("NO_COLOR= play", true))
    game = start_command(arguments, has_terminal: true)
    expect becomes_true(1s, () => game.terminal_output().ends_with("> "))
    expect game.terminal_output().contains("\u{1b}[") == has_color
  })
}
