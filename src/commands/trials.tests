// The `trials` command, from its options to its table.
import server/scenarios { CommandResult, run_command }
import /src/main { refusal, with_tool }

test "trials scores each number of nudged wheels" with scenarios {
  with_tool(() => {
    lines = run_command("trials --count 22 --seed 7").stdout.lines().map(line => Text(line))
    expect lines.size == 13
    expect lines[1] == "     0       2      2             0       0"
    expect lines[11] == "    10       2      0             2       0"
  })
}

test "trials --nudged scores just that number" with scenarios {
  with_tool(() => {
    for (count, seed, row, total) in [
      (1000, 7, "     3   1,000  1,000             0       0", "1,000 trials"),
      (4, 1, "     3       4      4             0       0", "4 trials"),
    ] {
      expected = """
        nudged  trials  exact  no date fits  fooled
        {row}
        {total} in 0.000 s, with seed {seed}.

        """
      expect run_command("trials --count {count} --nudged 3 --seed {seed}")
        == CommandResult { stdout: expected }
    }
  })
}

test "trials --covered has a row for each number of wheels in sight" with scenarios {
  with_tool(() => {
    for cover_count in 1..=6 {
      tried =
        run_command("trials --covered {cover_count} --count {20 * (11 - cover_count)} --seed 1")
      lines = tried.stdout.lines()
      expect tried.exit_code == 0 and lines.size == 13 - cover_count
      expect lines[12 - cover_count].ends_with(" s, with seed 1 and {cover_count} covered.")
      for nudged in 0..=10 - cover_count {
        exact = if 2 * nudged + cover_count <= 6 { 20 } else { 0 }
        expect lines[nudged + 1].words().list()[..3].join(" ") == "{nudged} 20 {exact}"
      }
    }
  })
}

test "a seed always gives the same table" with scenarios {
  with_tool(() => {
    expected = """
      nudged  trials  exact  no date fits  fooled
           0   2,000  2,000             0       0
           1   2,000  2,000             0       0
           2   2,000  2,000             0       0
           3   2,000  2,000             0       0
           4   2,000      0         2,000       0
           5   2,000      0         1,999       1
           6   2,000      0         2,000       0
           7   2,000      0         1,998       2
           8   2,000      0         1,998       2
           9   2,000      0         1,998       2
          10   2,000      0         2,000       0
      22,000 trials in 0.000 s, with seed 1.

      """
    expect run_command("trials --count 22000 --seed 1{each("", " --covered 0")}")
      == CommandResult { stdout: expected }
  })
}

test "the seed that trials prints repeats its run" with scenarios {
  with_tool(() => {
    // Only the few trials that pass for another day can tell one seed from another.
    command = "trials --count 20000"
    first = run_command(command).stdout
    (_, some(seed)) = first.trim_end().trim_suffix(".").cut_last(' ') else panic("no seed")
    expect run_command("{command} --seed {seed}").stdout == first
  })
}

test "trials refuses a number that's out of range" with scenarios {
  with_tool(() => {
    for bad in ["--count 0", "--nudged 11", "--nudged=-1"] {
      expect run_command("trials {bad}").exit_code == 2
    }

    expect run_command("trials --covered 2 --nudged 8 --count 1").exit_code == 0
    expect run_command("trials --covered 2 --nudged 9")
      == refusal("--nudged is more than the wheels in sight (see --help)")
    expect run_command("trials --covered{each(" 7", "=-1")}")
      == refusal("--covered must be 0 to 6 (see --help)")
  })
}
