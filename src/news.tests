import ./boats { Boat, Crossing }
import ./chronicle { Bulletin }
import ./game { Game }
import ./household { Family }
import ./instruments { Estimate, Reading }
import ./island { Departure, Loss }
import ./playing { Decision, Decisions, enter, play_by, trust_at_end, without_pledge }
import ./villages { Village }

fn family(name: Str, village: Village, members: household.Members) -> Family {
  Family { name, village, members, roots: 50, stake: 20 }
}

fn response(warning: household.Warning, departed: Size, stuck: Size, still_home: Size) -> Text {
  departure = Departure { departed, stuck }
  notice = without_pledge(warning)
  tell_response(Response { village: :dunmere, notice, departure, still_home })
}

test response {
  :calm, 0, 0, 9      => ""
  :calm, 1, 0, 9      => "Dunmere sends 1 person to the quay, with no word from you.\n"
  :evacuate, 0, 0, 9  => "Dunmere ignores your order, with 9 people still at home.\n"
  :evacuate, 0, 0, 0  => "Dunmere stands empty.\n"
  :evacuate, 20, 9, 9 => "Dunmere sends 20 people to the quay. The road is too full for 9 more.\n"
}

// The Petrel with 17 aboard, the Gannet with 5, and an empty ferry.
fn some_crossings() -> List<Crossing> {
  var crossings = boats.empty_crossings([
    Boat { name: "Petrel", capacity: 18 },
    Boat { name: "Gannet", capacity: 20 },
    Boat { name: "Patience", capacity: 50 },
  ])
  expect boats.board(edit crossings, 17) and boats.board(edit crossings, 5)
  crossings
}

test "a week's news gives each boat's load, and who is left on the quay" {
  dial = Estimate { value: 0, margin: 0 }
  reading = Reading { depth: dial, gas: dial, swelling: dial, bearing: dial }
  departure = Departure { departed: 31, stuck: 0 }
  week = WeekRecord {
    bulletin: Bulletin { season: :spring, week: 1, shaking: :faint, reading },
    responses: [
      Response { village: :dunmere, notice: without_pledge(:evacuate), departure, still_home: 2 },
    ],
    crossings: some_crossings(),
    still_on_quay: 9,
  }

  expect tell(:rumbled(week)).trim().lines() == [
    "Dunmere sends 31 people to the quay.",
    "The boats take 22 people: Petrel 17/18, Gannet 5/20.",
    "That leaves 9 people on the open quay.",
  ]
}

test "an eruption's news tells of the dead, the returned and the emigrated" {
  told = tell(:ended(Outcome {
    eruption: Eruption { force: :small, bearing: 0 },
    losses: [Loss { family: family("Rego", :ashgrove, 5), was_on_quay: false }],
    relief: Payout { in_chest: 0 },
    emigrants: [family("Lima", :dunmere, 2)],
    crossings_home: some_crossings(),
    opinions: [
      Opinion { village: :ashgrove, experience: :unwarned, trust: 45, was_cheated: false },
    ],
  }))

  expect told.lines().last_items(8) == [
    "THE MOUNTAIN ERUPTS. A fissure opens, and burning rock pours down the N flank.",
    "This small eruption strikes Ashgrove.",
    "",
    "Dead at home: 5 people, of the families Rego of Ashgrove.",
    "The boats bring 22 people home, in 2 boatloads.",
    "Gone for good: 2 people, of the families Lima of Dunmere.",
    "",
    "  Ashgrove  trust 45  \"Where was your order when it mattered?\"",
  ]
}

const cool_head = "\"The mayor kept a cool head.\""
const grievance = "\"You promised relief, and some of us got none.\""

test "a village that was cheated says so in the news, beside each village's trust" {
  var game = Game(20)
  told = enter(edit game, "next; pledge a; next; next; next")
  expect told.contains("crowns to 6 households.")
  expect told.contains(
    "Ashgrove trust 68 {grievance} Bellwater trust 73 {cool_head} Cinderfold trust 73 {cool_head} "
      + "Dunmere trust 73 {cool_head} Eelhaven trust 73 {cool_head}"
  )
}

test "the news gives each village's trust after a payment too, and one line if none was owed" {
  var game = Game(20), unpledged = Game(20)
  told = enter(edit game, "spend 1 1 1 1; next; pledge all; next; next; next")
  expect told.contains("to 27 households. Unpaid: none.") and not told.contains("The villages say")
  expect told.contains(Village.all.map(it => "{it.title} trust 72 {cool_head}").join(" "))

  quiet = enter(edit unpledged, "spend 1 1 1 1; next; next; next; next")
  expect quiet.contains("The villages say: {cool_head}") and not quiet.contains("Ashgrove trust")
}

test "a village speaks for a cheated household that has just left for good, but only that year" {
  var game = Game(374)
  _ = enter(edit game, "{"pledge c; next; ".repeat(43)}pledge c")
  told = enter(edit game, "next")
  expect told.contains("Unpaid: 7 crowns to 1 household.")
  expect told.contains("Gone for good: 7 people, of the families Machado of Cinderfold.")
  expect told.contains("{grievance} Dunmere trust") and told.count(grievance) == 1
  expect not told.contains("Ashgrove trust")  // Nobody lives there.

  var later = ""
  while game.date.year < 15 { later = enter(edit game, "next") }
  expect later.contains("The villages say: {cool_head}")
}

// Expects the news of the year's rumble to end with what the register says of each village.
fn expect_true_opinions(told: Str, game: Game, year: Int) {
  var rows = List<Text>(), is_all_peace = true, was_anyone_owed = false
  for village in Village.all {
    // This takes in those who have just emigrated, and leaves out the next year's settlers.
    treatments = game.island.households_of(village)
      .filter_map(it => it.memories.first_where(memory => memory.year == year)?.treatment)
    if treatments.has(:paid) or treatments.has(:cheated) { was_anyone_owed = true }
    trust = trust_at_end(game, year, village) else continue
    usual = "\"{saying(game.island.mood_in(village) else panic("it's inhabited"))}\""
    if usual != cool_head { is_all_peace = false }
    words = if usual == cool_head and treatments.has(:cheated) { "{grievance}" } else { usual }
    rows.push("{village.title} trust {trust} {words}")
  }

  is_one_line = is_all_peace and not was_anyone_owed and not rows.is_empty()
  expect told.contains("The villages say: {cool_head}") == is_one_line
  expect is_one_line or told.contains(rows.join(" "))
  expect told.count(grievance) == rows.count(row => row.contains(grievance))
}

test "after every rumble, each village's news is true to how its own households were treated" (
  seed: u64,
  decisions: Decisions,
) {
  // With no warnings, most households stay at home, and would praise the mayor.
  var unwarned = copy decisions
  for edit decision in unwarned {
    for edit notice in decision.notices { notice.warning = :calm }
  }

  _ = play_by(seed, each(decisions, unwarned), (edit game) => {
    (year, is_rumbling) = (game.date.year, game.date.turn is :week(_))
    told = enter(edit game, "next")
    if is_rumbling and game.date.turn is not :week(_) { expect_true_opinions(told, game, year) }
  })
}
