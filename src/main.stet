// The command line of the self-correcting orrery.
import cli
import io
import system
import ./reader
import ./report
import ./wheels { Orrery }
import ./words

// An orrery that keeps its date as remainders on ten wheels, and can tell which ones you nudged.
type Command =
  // print the positions for a date, after nudges like mars+3
  | crank(date: Text, nudges: List<Text>)
  | read(positions: List<Int>)  // find the date and the nudged wheels, from ten positions

Command is cli.Cli

const no_date_exit_code: u8 = 1
const usage_exit_code: u8 = 2

fn crank(date: Str, nudges: [Text]) -> u8 {
  var orrery = Orrery.cranked_to(words.parse_day(date))
  for word in nudges {
    nudge = words.parse_nudge(word)
    orrery.nudge(nudge.wheel, nudge.teeth)
  }

  Console.print(orrery.positions.map(position => "{position}").join(" "))
  0
}

fn read(positions: [Int]) -> u8 {
  reading = reader.read(words.parse_positions(positions))
  Console.print(report.verdict(reading))
  if reading is none { no_date_exit_code } else { 0 }
}

fn run(command: Command) -> u8 {
  match command {
    :crank(date, nudges) => crank(date, nudges)
    :read(positions) => read(positions)
  }
}

fn main() -> u8 {
  command = cli.read<Command>("orrery") catch e { return cli.report(e) }
  run(command) catch mistake {
    io.report(usage_exit_code, "orrery: {system.unquoted_line(mistake.message())}")
  }
}
