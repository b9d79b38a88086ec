import ./budget { Shares }
import ./household { Warning }
import ./villages { Village }

// What a player might type, other than resigning.
type Typed =
  | enter(u8)
  | spend(Shares)
  | warn(Warning, Village)
  | warn_all(Warning)
  | pledge(Village)
  | pledge_all
  | unpledge(Village)
  | ask(Question)
  | junk(Text)

type Question = look | visit | census | chronicle | guide | help

fn lines_of(typed: Typed) -> List<Text> {
  match typed {
    :enter(times) => List.filled(1 + times % 12, "")
    :spend(shares) => ["spend {shares.instruments} {shares.roads} {shares.boats} {shares.chest}"]
    :warn(warning, village) => ["{warning} {village}"]
    :warn_all(warning) => ["{warning} all"]
    :pledge(village) => ["pledge {village}"]
    :pledge_all => ["pledge all"]
    :unpledge(village) => ["unpledge {village}"]
    :ask(:visit) => ["visit all"]
    :ask(question) => ["{question}"]
    :junk(text) => [text]
  }
}

fn expect_fits_terminal(text: Str) {
  expect text.ends_with("\n")
  for line in text.lines() { expect line.char_count() <= 80 }
}

test "whatever is typed, the answer is whole lines that fit a terminal" (
  seed: u64,
  script: List<Typed>,
) {
  var game = Game(seed)
  expect_fits_terminal(opening(game))
  for line in script.flat_map(typed => lines_of(typed)) {
    if not game.is_over() { expect_fits_terminal(reply(edit game, line)) }
  }

  while not game.is_over() { expect_fits_terminal(reply(edit game, "")) }
}

test "asking again changes nothing, not even the readings" (question: Question) {
  var game = Game(7)
  _ = reply(edit game, "next")
  before = copy game
  for line in lines_of(:ask(question)) { _ = reply(edit game, line) }
  expect game == before
}

test "a turn's reply tells all that happened in it, and then shows the next" (seed: u64) {
  var game = Game(seed)
  while not game.is_over() {
    already_told = game.chronicle.size
    answer = reply(edit game, "next")
    told = game.chronicle[already_told..].map(entry => news.tell(entry.event)).join("")
    expect answer
      == told
        + if game.is_over() { closing(game) } else { screens.current(game) + screens.prompt(game) }
  }
}
