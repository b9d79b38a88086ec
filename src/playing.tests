// Helpers for tests that play the game as a player does.
import ./game { Game }
import ./session
import ./villages { Village }

// Types the lines, which semicolons separate. Returns the replies, with each run of spaces and
// newlines as one space.
pub fn enter(edit game: Game, lines: Str) -> Text {
  var replies = ""
  for line in lines.split(';') { replies.add(session.reply(edit game, line)) }
  expect replies.lines().all(line => line.char_count() <= 80)
  replies.words().list().join(" ")
}

// The village's trust as that year's rumble ended, before any settlers came.
pub fn trust_at_end(game: Game, year: Int, village: Village) -> Int? {
  :ended(outcome) = (try game.chronicle.last_where(it => it.year == year)).event else return none
  outcome.opinions.first_where(opinion => opinion.village == village)?.trust
}
