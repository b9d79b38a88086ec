// The chest and pledges as a player meets them, with the owner's worked cases.
import ./game { Game }
import ./household { Relief }
import ./news
import ./playing { Decision, Decisions, enter, enter_to_the_end, play_by, trust_at_end, whole_term }
import ./villages { Village }

// Expects these words in the news that the lines bring, and then in the chronicle.
fn expect_payout(edit game: Game, lines: Str, paid: Str, unpaid: Str, left: Int) {
  report = "Relief paid: {paid}. Unpaid: {unpaid}. That leaves {left} crowns in the chest."
  expect enter(edit game, lines).contains(report) and game.chest == left
  expect enter(edit game, "chronicle").contains(report)
}

test "the chest fills by its share, never wears, and gets nothing from three shares" {
  var game = Game(7)
  expect enter(edit game, "look").contains("chest 0 0 0 crowns saved")
  expect enter(edit game, "spend 1 1 1 1").contains("chest 1 150 150 crowns saved")
  expect enter(edit game, "next; next").contains("chest 1 152 302 crowns saved")
  expect enter(edit game, "next; spend 1 1 1").contains("chest 0 0 302 crowns saved")
  record = enter(edit game, "next; chronicle")
  expect record.contains("149 on instruments, 150 on roads and 150 on boats. Put 150 in the relief")
  expect record.contains("206 on instruments, 206 on roads and 206 on boats.")
  expect record.count("in the relief chest") == 2 and game.chest == 302
}

test "a pledge moves a village at its harvest, where a watch alone doesn't" {
  var game = Game(10), unpledged = Game(10)
  expect enter(edit game, "spend 1 1 1 1; next; watch c; p c; next").contains("Cinderfold sends 23")
  expect_payout(edit game, "next", "88 crowns to 13 households", "none", 62)
  expect enter(edit game, "chronicle").contains("21 left Cinderfold")
  expect not enter(edit unpledged, "spend 1 1 1 1; next; watch c; next; next")
    .contains("Cinderfold sends")
}

test "a pledge stands through any warning, until it's withdrawn or the rumble ends" {
  var game = Game(10)
  _ = enter(edit game, "next; pledge a b d")
  expect enter(edit game, "unpledge b").contains("pledged to Ashgrove and Dunmere.")
  expect enter(edit game, "calm all; next").contains("pledged to Ashgrove and Dunmere.")
  _ = enter(edit game, "next")
  expect not Village.all.any(village => game.is_pledged(village))
}

test "a pledge out of turn, or a mistaken one, is refused and changes nothing" {
  (lead_in, line, refusal) = each(
    ("look", "pledge d", "the budget comes first"),
    ("look", "unpledge d", "the budget comes first"),
    ("look", "spend 0 0 0 0", "at least one share"),
    ("look", "spend 1 1 1 1000001", "a million or less"),
    ("look", "spend 1 1 1 1 1", "Give three shares"),
    ("next", "pledge", "Name some villages"),
    ("next", "pledge d x", "Name some villages"),
  )

  var game = Game(7)
  _ = enter(edit game, lead_in)
  before = copy game
  expect enter(edit game, line).contains(refusal)
  expect game == before
}

test "the chronicle and the revelation give each week's pledges with its warnings" {
  var game = Game(10)
  _ = enter(edit game, "next; evacuate a b c; watch d e; pledge a b d e; next; unpledge all; next")
  (record, some(truth)) =
    enter(edit game, "resign").cut_text("really happening") else panic("it's over")
  expect record.contains("Week 1 (evacuate ABC, watch DE, pledge ABDE):")
  expect record.contains("Week 2 (evacuate ABC, watch DE):")
  expect truth.contains(") evacuate ABC, watch DE pledge ABDE 2 ") and truth.count("pledge A") == 1
}

test "a pledge with no warning is still a word from the mayor, even if it moves nobody" {
  var game = Game(4)  // A pledge alone needs strong shaking, which comes in the third week here.
  told = enter(edit game, "next; pledge all; next; next; next")
  expect told.contains(" sends ") and not told.contains("no word from you")

  game = Game(10)
  expect enter(edit game, "next; pledge all; next; chronicle")
    .contains("Week 1 (calm, pledge all): Nobody left.")
}

test "a pledge is answered with the chest, and with what it could cost" {
  var game = Game(7)
  expect enter(edit game, "spend 1 1 1 1; next; evacuate d; pledge d").contains(
    "pledged to Dunmere. The chest holds 150 crowns. You owe 0 so far, and would owe 121 if"
  )
}

test "a withdrawn pledge is still owed to those who took it" {
  var game = Game(10)
  expect enter(edit game, "spend 1 1 1 1; next; evacuate a; pledge a; next")
    .contains("You owe 22 so far")
  expect enter(edit game, "unpledge a").contains(
    "pledged to no village. The chest holds 150 crowns. You owe 22 so far, and would owe 22 if"
  )
  expect_payout(edit game, "next", "22 crowns to 6 households", "none", 128)
  expect enter(edit game, "chronicle").count("22 left Ashgrove") == 2
}

test "a pledge owes nothing to those who had already left" {
  var game = Game(10)
  told = enter(edit game, "spend 1 1 1 1; next; evacuate a; next; pledge a")
  ashgrove = game.island.census_of(:ashgrove)
  expect told.contains("You owe 0 so far, and would owe {ashgrove.total() - 22} if")
}

test "a chest that covers the debts pays them all" {
  var game = Game(7)
  expect_payout(
    edit game,
    "spend 1 1 1 1; next; evacuate d; pledge d; next",
    "30 crowns to 6 households",
    "none",
    120,
  )
  expect enter(edit game, "chronicle").contains("30 left Dunmere")
}

test "an empty chest pays nobody" {
  var game = Game(7)
  expect_payout(
    edit game,
    "next; evacuate d; pledge d; next",
    "none",
    "33 crowns to 7 households",
    0,
  )
  expect enter(edit game, "chronicle").contains("33 left Dunmere")
}

test "a short chest pays as many as it can" {
  var game = Game(10)
  told = enter(edit game, "spend 3 3 3 1; next; evacuate c; pledge c; next")
  expect told.contains("The chest holds 60 crowns") and told.contains("Cinderfold sends 26")
  expect_payout(edit game, "next", "60 crowns to 10 households", "42 crowns to 6 households", 0)
  expect enter(edit game, "chronicle").contains("25 left Cinderfold")
}

fn lapsed_debts(game: Game) -> Int {
  game.island.households
    .filter(it => it.place is :dead and it.alarm.relief is :unpaid)
    .sum(it => it.family.relief_for_leaving(it.alarm.has_left_harvest))
}

test "after an eruption, only the living are paid" {
  var game = Game(13)
  _ = enter(edit game, "spend 1 1 1 1; {"next; ".repeat(8)}evacuate all; pledge all; next")
  expect game.chest == 459
  expect_payout(edit game, "next", "369 crowns to 85 households", "none", 90)
  expect game.island.census().dead == 117 and game.island.taxes(4) == 396
  expect 369 + lapsed_debts(game) == 473
}

test "a resignation settles nothing" {
  var game = Game(10)
  told = enter(edit game, "spend 1 1 1 1; next; evacuate a; pledge a; next; resign")
  expect not told.contains("Relief paid") and game.chest == 150
}

fn second_years_taxes(seed: u64, lines: Str) -> Int {
  var game = Game(seed)
  _ = enter(edit game, lines)
  expect game.date.year == 2
  game.island.taxes(2)
}

test second_years_taxes {
  7, "spend 1 1 1 1; next; evacuate d; pledge d; next"                    => 599
  7, "spend 1 1 1 1; next; evacuate d; next"                              => 592
  7, "next; evacuate d; pledge d; next"                                   => 590
  10, "spend 1 1 1 1; next; watch c; p c; next; next"                     => 598
  10, "spend 3 3 3 1; next; evacuate c; pledge c; next; next"             => 569
  10, "spend 1 1 1 1; next; evacuate a; pledge a; next; unpledge a; next" => 588
}

fn trust_after(seed: u64, lines: Str, village: Village) -> Int? {
  var game = Game(seed)
  _ = enter(edit game, lines)
  trust_at_end(game, 1, village)
}

test trust_after {
  7, "next; evacuate d; pledge d; next", :dunmere                          => 56
  7, "next; evacuate d; next", :dunmere                                    => 60
  10, "spend 1 1 1 1; next; watch c; p c; next; next", :cinderfold         => 68
  10, "spend 3 3 3 1; next; evacuate c; pledge c; next; next", :cinderfold => 56
  10, "spend 1 1 1 1; next; evacuate e; pledge e; next; next", :eelhaven   => 66
}

// The trust of each household whose latest rumble ended with this relief.
fn trusts_of(game: Game, relief: Relief) -> List<Int> {
  game.island.households
    .filter(it => it.memories.last()?.relief == some(relief))
    .map(it => Int(it.trust))
}

test "thanks touch neither the chest nor the taxes" {
  var game = Game(10)
  expect enter(edit game, "spend 1 1 1 1; next; evacuate e; pledge e; next")
    .contains("Eelhaven sends 59")
  expect_payout(edit game, "next", "116 crowns to 27 households", "none", 34)
  expect enter(edit game, "chronicle").contains("57 left Eelhaven")
  expect game.island.taxes(2) == 576
}

test "thanks make up for leaving on a watch" {
  var game = Game(10)
  _ = enter(edit game, "spend 1 1 1 1; next; watch c; pledge c; next; next")
  expect trusts_of(game, :paid) == List.filled(13, 70)
}

test "the paid give thanks, and their unpaid neighbors don't" {
  var game = Game(10)
  _ = enter(edit game, "spend 3 3 3 1; next; evacuate c; pledge c; next; next")
  expect trusts_of(game, :paid) == List.filled(10, 64)
  expect trusts_of(game, :unpaid) == List.filled(6, 37)
}

test "those who got away on a watch and a pledge give thanks" {
  var game = Game(13)
  _ = enter(edit game, "spend 1 1 1 1; {"next; ".repeat(8)}watch d e; pledge d e; next")
  expect_payout(edit game, "next", "139 crowns to 33 households", "none", 320)
  expect game.island.census().dead == 62
  expect trust_at_end(game, 3, :dunmere) == 72 and trust_at_end(game, 3, :eelhaven) == 81
}

test "those who got away on a pledge alone were forewarned" {
  var game = Game(13)
  _ = enter(edit game, "spend 1 1 1 1; {"next; ".repeat(8)}pledge d e; next")
  expect_payout(edit game, "next", "72 crowns to 16 households", "none", 387)
  expect game.island.census().dead == 93 and game.island.taxes(4) == 420
  expect trust_at_end(game, 3, :dunmere) == 57 and trust_at_end(game, 3, :eelhaven) == 71
}

test "paying people to leave for nothing buys no trust" {
  var game = Game(20)
  _ = enter(edit game, "spend 1 1 1 1; next; pledge all; next; next; next")
  some(:rumbled(week)) =
    game.chronicle.last_where(it => it.event is :rumbled(_))?.event else panic("it rumbled")
  expect week.bulletin.week == 3 and week.responses.sum(it => it.departure.left) == 108
  expect trusts_of(game, :paid) == List.filled(27, 70)
  expect Set.of(trusts_of(game, :not_due)).keys() == [73]
  expect Village.all.all(village => trust_at_end(game, 1, village) == 72)
}

const cool_head = "\"The mayor kept a cool head.\""
const grievance = "\"You promised relief, and some of us got none.\""

test "a village that was cheated says so in the news, beside each village's trust" {
  var game = Game(20)
  told = enter(edit game, "next; pledge a; next; next; next")
  expect told.contains("crowns to 6 households.")
  expect told.contains(
    "Ashgrove trust 68 {grievance} Bellwater trust 73 {cool_head} Cinderfold trust 73 {cool_head} "
      + "Dunmere trust 73 {cool_head} Eelhaven trust 73 {cool_head}"
  )
}

test "the news gives each village's trust after a payment too, and one line if none was owed" {
  var game = Game(20), unpledged = Game(20)
  told = enter(edit game, "spend 1 1 1 1; next; pledge all; next; next; next")
  expect told.contains("to 27 households. Unpaid: none.") and not told.contains("The villages say")
  expect told.contains(Village.all.map(it => "{it.title} trust 72 {cool_head}").join(" "))

  quiet = enter(edit unpledged, "spend 1 1 1 1; next; next; next; next")
  expect quiet.contains("The villages say: {cool_head}") and not quiet.contains("Ashgrove trust")
}

test "a village speaks for a cheated household that has just left for good, but only that year" {
  var game = Game(374)
  _ = enter(edit game, "{"pledge c; next; ".repeat(43)}pledge c")
  told = enter(edit game, "next")
  expect told.contains("Unpaid: 7 crowns to 1 household.")
  expect told.contains("Gone for good: 7 people, of the families Machado of Cinderfold.")
  expect told.contains("{grievance} Dunmere trust") and told.count(grievance) == 1
  expect not told.contains("Ashgrove trust")  // Nobody lives there.

  var later = ""
  while game.date.year < 15 { later = enter(edit game, "next") }
  expect later.contains("The villages say: {cool_head}")
}

// Expects the news of the year's rumble to end with what the register says of each village.
fn expect_true_opinions(told: Str, game: Game, year: Int) {
  var rows = List<Text>(), is_all_peace = true, was_anyone_owed = false
  for village in Village.all {
    // This takes in those who have just emigrated, and leaves out the next year's settlers.
    reliefs = game.island.households_of(village)
      .filter_map(it => it.memories.first_where(memory => memory.year == year)?.relief)
    if reliefs.has(:paid) or reliefs.has(:unpaid) { was_anyone_owed = true }
    trust = trust_at_end(game, year, village) else continue
    usual = "\"{news.saying(game.island.mood_in(village) else panic("it's inhabited"))}\""
    if usual != cool_head { is_all_peace = false }
    words = if usual == cool_head and reliefs.has(:unpaid) { "{grievance}" } else { usual }
    rows.push("{village.title} trust {trust} {words}")
  }

  is_one_line = is_all_peace and not was_anyone_owed and not rows.is_empty()
  expect told.contains("The villages say: {cool_head}") == is_one_line
  expect is_one_line or told.contains(rows.join(" "))
  expect told.count(grievance) == rows.count(row => row.contains(grievance))
}

test "after every rumble, each village's news is true to how its own households were treated" (
  seed: u64,
  decisions: Decisions,
) {
  // With no warnings, most households stay at home, and would praise the mayor.
  unwarned = decisions.map(decision => Decision { ..decision, warnings: [:calm; 5] })
  _ = play_by(seed, each(decisions, unwarned), (edit game) => {
    (year, is_rumbling) = (game.date.year, game.date.turn is :week(_))
    told = enter(edit game, "next")
    if is_rumbling and game.date.turn is not :week(_) { expect_true_opinions(told, game, year) }
  })
}

test "the cheated don't believe the next pledge, and their neighbors do" {
  var game = Game(7)
  _ = enter(edit game, "next; evacuate d; pledge d; next; next; next; watch d; pledge d")
  told = enter(edit game, "next")
  expect game.date.year == 3
  expect told.contains("Dunmere sends 26 people") and told.contains("You owe 52 so far")
}

// What the verdict says of relief after these lines, if anything.
fn account_after(lines: Str) -> Text? {
  var game = Game(10)
  told = enter(edit game, "{lines}; resign")
  account = try told.cut_text("You paid ").1
  "{account.cut('.').0}"
}

test "the verdict accounts for the chest, if the mayor ever used it or pledged" {
  expect account_after("spend 3 3 3 1; next; evacuate c; pledge c; next; next")
    == "60 crowns in relief, let 42 crowns go unpaid, and left 0 crowns in the chest"
  expect account_after(each("spend 1 1 1 1; next", "spend 1 1 1 1; next; e a; p a; next"))
    == "0 crowns in relief, let 0 crowns go unpaid, and left 150 crowns in the chest"
  expect account_after("next; pledge a; unpledge a")
    == "0 crowns in relief, let 0 crowns go unpaid, and left 0 crowns in the chest"
  expect account_after(each("next; evacuate a; next; next", "next; unpledge a")) is none
}

test "the verdict says what a mayor resigned owing, even if the chest could have paid it" {
  var broke = Game(10), solvent = Game(10), clear = Game(10)
  expect enter(edit broke, "next; evacuate all; pledge all; next; resign").contains(
    "You paid 0 crowns in relief, let 0 crowns go unpaid, and left 0 crowns in the chest. "
      + "You resigned owing 209 crowns. You resigned in year 1"
  )
  expect enter(edit solvent, "spend 1 1 1 1; next; evacuate e; pledge e; next; resign")
    .contains("left 150 crowns in the chest. You resigned owing 59 crowns.")
  expect enter(edit clear, "spend 1 1 1 1; next; evacuate e; pledge e; resign")
    .contains("left 150 crowns in the chest. You resigned in year 1")
}

// All the relief that has been earned, going by the chronicle's departures, less what has lapsed.
fn earned_by_the_living(game: Game) -> Int {
  var earned = 0
  for entry in game.chronicle {
    :rumbled(week) = entry.event else continue
    for response in week.responses.filter(it => it.is_pledged) {
      rate = if response.village.harvest == week.bulletin.season { 2 } else { 1 }
      earned += rate * response.departure.left
    }
  }

  earned - lapsed_debts(game)
}

// The sum that follows these words, or 0 if they aren't there.
fn figure_after(told: Str, words: Str) -> Int {
  rest = told.cut_text(words).1 else return 0
  rest.cut(' ').0.replace(",", "").to_int() else panic("a sum follows")
}

test "however a term ends, the verdict tells of every crown that the living earned" (
  seed: u64,
  decisions: Decisions,
) {
  turns = each(2, 3, 9, 30, whole_term)
  var told = ""
  var game = play_by(seed, decisions, turns, (edit played) => { told = enter(edit played, "next") })
  if not game.is_over() { told = enter(edit game, "resign") }
  (paid, unpaid) = (figure_after(told, "You paid "), figure_after(told, "in relief, let "))
  owing = figure_after(told, "in the chest. You resigned owing ")
  expect paid + unpaid + owing == earned_by_the_living(game)
  expect told.contains("resigned owing") == (owing > 0)
}

test "the verdict adds up every rumble's relief, and says that the other mayor gave none" {
  var game = Game(7)
  _ = enter(edit game, "spend 3 3 3 1")
  told = enter_to_the_end(edit game, "evacuate all; pledge all; next")
  var saved = 0, unpaid = 0
  for entry in game.chronicle {
    if entry.event is :spent(spent) { saved += spent.chest }
    if entry.event is :ended(outcome) { unpaid += outcome.relief.unpaid.crowns }
  }

  expect told.contains(
    "paid {saved - game.chest} crowns in relief, let {unpaid.with_commas()} crowns"
  )
  expect told.contains("three works, and gave no warnings or pledges, it would have killed 281.")
}

test "a mayor who saves lives by pledges alone is no Sleeper, though the chronicle has no watch" {
  var game = Game(15)
  _ = enter(edit game, "spend 1 1 1 1")
  told = enter_to_the_end(edit game, "pledge all; next")
  expect told.contains("killed 136 people, and 0 left for good")
  expect told.contains("it would have killed 253.") and told.contains("the Diligent")
  expect told.contains("(calm, pledge all)") and not told.contains("watch all")
}
