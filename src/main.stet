// The command line of the self-correcting orrery.
import cli
import io
import system
import terminal
import ./orrery { Orrery }
import ./phrases
import ./reader
import ./replies
import ./report
import ./scoreboard
import ./session { Session }
import ./sight { Sight }
import ./trials { CoverCount, NudgeCount, Score }
import ./wheels { Wheel, wheel_count }
import ./words { Mistake }

// An orrery that keeps its date as remainders on ten wheels, and can tell which ones you nudged.
type Command =
  | play  // crank it, nudge it and hand it back, a line at a time
  // print the positions for a date, after nudges like mars+3 and covers like venus=x
  | crank(date: Text, changes: List<Text>)
  // find the date and the nudged wheels, from ten positions, with x for a covered wheel
  | read(positions: List<Text>, Read)
  | trials(Trials)  // tamper at random many times, and score the readings

data Read {
  explain: Bool,  // show each reconstruction, and the wheels' vote on it
}

data Trials {
  count: TrialCount = 100_000,  // how many trials to run
  nudged: NudgeCount?,  // nudge this many wheels in sight each time, and not each possible number
  cover_count: CoverCount = 0,  // cover this many wheels, drawn afresh for each trial
  seed: Int?,  // repeat an earlier run
} where (nudged else 0) + cover_count <= wheel_count, "--nudged is more than the wheels in sight"

type TrialCount = Int where it >= 1

Command is cli.Cli
Read is cli.Cli
Trials is cli.Cli { cover_count as "--covered" }

const no_date_exit_code: u8 = 1
const error_exit_code: u8 = 2
const lost_output_exit_code: u8 = 101

fn complain(mistake: Mistake) {
  Log.line("orrery: {system.unquoted_line(mistake.message())}")
}

fn play() -> u8 {
  var game = Session(has_color: terminal.palette(:output) is :ansi16 | :ansi256 | :true_color)
  is_interactive = Terminal.is_terminal(:input)
  if is_interactive { Console.print("{game.view()}\n{replies.greeting}") }

  loop {
    if is_interactive { io.write_stdout("> ") }
    line = io.read_stdin_line(system.no_limit) else return 0
    if line.trim().is_empty() { continue }

    order = words.parse_order(line.utf8_lossy()) catch mistake {
      complain(mistake)
      continue
    }

    reply = game.obey(order) else return 0
    Console.print(reply)
  }
}

fn crank(date: Str, changes: [Text]) -> u8 {
  var orrery = Orrery.cranked_to(words.parse_day(date))
  for word in changes {
    match words.parse_change(word) {
      :nudge(nudge) => orrery.nudge(nudge.wheel, nudge.teeth)
      :cover(wheel) => orrery.cover([wheel])
    }
  }

  sight = Sight.of(orrery)
  Console.print(Wheel.all.map(wheel => phrases.position(sight, wheel)).join(" "))
  0
}

fn read(positions: [Text], options: Read) -> u8 {
  // The exit code is 1 if it reads no date, and 0 if it reads one.
  claim if words.parse_sight(positions) returns sight {
    succeeds and result == if reader.read(sight) is none { 1 } else { 0 }
  }

  sight = words.parse_sight(positions)
  if options.explain and report.working(sight) is some(working) { Console.print(working) }

  reading = reader.read(sight)
  Console.print(report.verdict(sight, reading))
  if reading is none { no_date_exit_code } else { 0 }
}

// The real reader never misreads within the limit, so a test passes an experiment that does.
fn run_trials(
  options: Trials,
  experiment: fn(Int, [NudgeCount], CoverCount, Int) -> List<Score>,
) -> u8 {
  // It doesn't return if its table has a misread tampering that costs at most the six spares.
  claim if succeeds {
    every scoreboard.draw(shown) returned _ {
      every row in shown {
        2 * row.nudged + options.cover_count > 6 or row.no_date + row.fooled == 0
      }
    }
  }

  seed = options.seed else Random.below(1_000_000)
  nudge_counts: List<NudgeCount> = match options.nudged {
    some(nudged) => [nudged]
    none => List.filled_by(wheel_count - options.cover_count + 1, nudged => nudged)
  }

  start = Clock.monotonic()
  scores = experiment(options.count, nudge_counts, options.cover_count, seed)
  seconds = (Clock.monotonic() - start).float_seconds()
  Console.print(scoreboard.draw(scores))
  Console.print(scoreboard.summary(options.count, seconds, seed, options.cover_count))
  if scores.any(score => score.breaks_guarantee(options.cover_count)) {
    panic("a trial within the limit was misread")
  }

  0
}

fn run(command: Command) -> u8 {
  // The table that's shown is the real experiment's.
  claim before scoreboard.draw(shown) { last trials.run returned scores and scores == shown }

  match command {
    :play => play()
    :crank(date, changes) => crank(date, changes)
    :read(positions, options) => read(positions, options)
    :trials(options) => run_trials(options, trials.run)
  }
}

fn run_command_line() -> u8 {
  command = cli.read<Command>("orrery") catch e { return cli.report(e) }
  run(command) catch e {
    match e {
      Mistake(mistake) => complain(mistake)
      io.Error(reason) => Log.line("orrery: {reason}")
    }

    error_exit_code
  }
}

fn main() -> u8 {
  // Everything that was printed has been written out, or else the exit code says that it wasn't.
  claim if result != lost_output_exit_code {
    after Console.print(_) returned _ { Stdout.flush returned :done }
  }

  exit_code = run_command_line()

  // The runtime only reports lost output if main returns 0.
  match Stdout.flush() {
    :done => exit_code
    else => io.report(lost_output_exit_code, "orrery: couldn't write the output")
  }
}
