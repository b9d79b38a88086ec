// The chest and pledges as a player meets them, with the owner's worked cases.
import ./game { Game }
import ./session

// Types the lines, which semicolons separate. Returns the replies, with each run of spaces and
// newlines as one space.
fn enter(edit game: Game, lines: Str) -> Text {
  var replies = ""
  for line in lines.split(';') { replies.add(session.reply(edit game, line)) }
  expect replies.lines().all(line => line.char_count() <= 80)
  replies.words().list().join(" ")
}

test "the chest fills by its share, never wears, and gets nothing from three shares" {
  var game = Game(7)
  expect enter(edit game, "look").contains("chest 0 0 0 crowns saved")
  expect enter(edit game, "spend 1 1 1 1").contains("chest 1 150 150 crowns saved")
  expect enter(edit game, "next; next").contains("chest 1 152 302 crowns saved")
  expect enter(edit game, "next; spend 1 1 1").contains("chest 0 0 302 crowns saved")
  record = enter(edit game, "next; chronicle")
  expect record.contains("149 on instruments, 150 on roads and 150 on boats. Put 150 in the relief")
  expect record.contains("206 on instruments, 206 on roads and 206 on boats.")
  expect record.count("in the relief chest") == 2 and game.chest == 302
}
