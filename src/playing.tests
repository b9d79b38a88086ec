// How the tests play a term: by a list of decisions, or by typing as a player does.
// model.tests plays its own, in step with the model.
import ./budget { Shares }
import ./game { Game }
import ./household { Notice, Warning }
import ./session
import ./villages { Village }

pub const equal_shares = Shares { instruments: 1, roads: 1, boats: 1 }

pub fn with_pledge(warning: Warning) -> Notice { Notice { warning, is_pledged: true } }
pub fn without_pledge(warning: Warning) -> Notice { Notice { warning, is_pledged: false } }

// One decision, whichever kind of turn it lands on. Only a council takes the shares.
pub data Decision { shares: Shares, notices: [Notice; 5] }
pub type Decisions = List<Decision> where it.size > 0

// Equal shares, and this warning for every village, with no pledge.
pub fn warn_all(warning: Warning) -> Decision {
  Decision { shares: equal_shares, notices: [without_pledge(warning); 5] }
}

pub const silence = warn_all(:calm)
pub const whole_term = Int.max_value()

// Plays a term, or just its first turns, going through the decisions again and again.
pub fn play(seed: u64, decisions: [Decision], turns: Int = whole_term) -> Game {
  play_by(seed, decisions, turns, (edit game) => game.advance())
}

// The same, for a test that looks at each turn. `take_turn` gets the game with the decision set,
// and has to advance it.
pub fn play_by(
  seed: u64,
  decisions: [Decision],
  turns: Int = whole_term,
  take_turn: fn(edit Game),
) -> Game {
  var game = Game(seed)
  for turn in 0..turns {
    if game.is_over() { break }
    decide(edit game, decisions[turn % decisions.size])
    date = copy game.date
    take_turn(edit game)
    expect game.date != date
  }

  game
}

fn decide(edit game: Game, decision: Decision) {
  if game.date.turn is :council {
    game.set_shares(decision.shares)
  } else {
    for village in Village.all {
      notice = decision.notices[Int(village)]
      game.set_warning(village, notice.warning)
      game.set_pledge(village, notice.is_pledged)
    }
  }
}

// The text, with each run of spaces and newlines as one space.
pub fn squeezed(text: Str) -> Text { text.words().list().join(" ") }

// Types the lines, which semicolons separate. Returns the replies, squeezed.
pub fn enter(edit game: Game, lines: Str) -> Text {
  var replies = ""
  for line in lines.split(';') { replies.add(session.reply(edit game, line)) }
  expect replies.lines().all(line => line.char_count() <= 80)
  squeezed(replies)
}

// Types the lines again and again until the term is over. Returns the last replies.
pub fn enter_to_the_end(edit game: Game, lines: Str) -> Text {
  var told = ""
  while not game.is_over() { told = enter(edit game, lines) }
  told
}

// The village's trust as that year's rumble ended, before any settlers came.
pub fn trust_at_end(game: Game, year: Int, village: Village) -> Int? {
  :ended(outcome) = (try game.chronicle.last_where(it => it.year == year)).event else return none
  outcome.opinions.first_where(opinion => opinion.village == village)?.trust
}

// Expects these words in the news that the lines bring, and then in the chronicle.
pub fn expect_payout(edit game: Game, lines: Str, paid: Str, unpaid: Str, in_chest: Int) {
  report = "Relief paid: {paid}. Unpaid: {unpaid}. That leaves {in_chest} crowns in the chest."
  expect enter(edit game, lines).contains(report) and game.chest == in_chest
  expect enter(edit game, "chronicle").contains(report)
}

// What the dead had been owed.
pub fn lapsed_debts(game: Game) -> Int {
  game.island.households
    .filter(it => it.place is :dead and it.alarm.relief is :owed)
    .sum(it => it.family.relief_for_leaving(it.alarm.has_left_harvest))
}
