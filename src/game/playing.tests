// Two ways for a test to play the game: a line at a time, or a whole script through `play`.
import server/scenarios { run_command }
import /src/session { Session }
import /src/words

pub fn enter(edit game: Session, line: Str) -> Text { game.obey(words.parse_order(line)) else "" }

// Plays a script that has no mistakes, and returns what it printed apart from the pictures.
pub fn words_of_game(script: Str) -> Text {
  played = run_command("play", input: script)
  expect played.exit_code == 0 and played.stderr == ""
  played.stdout.lines().filter(line => line.is_ascii()).join("\n")
}
