import ./budget { Shares }
import ./household
import ./playing {
  Decision, Decisions, enter, enter_to_the_end, equal_shares, lapsed_debts, play, play_by, silence,
  squeezed, warn_all, whole_term,
}
import ./villages { Village }

test rescue {
  0, 0     => :needless
  5, 0     => :little
  0, 1     => :most
  25, 100  => :most
  26, 100  => :part
  66, 100  => :part
  67, 100  => :little
  120, 100 => :little
}

fn title_after(false_alarms: Size, emigrated: Size, dead: Size) -> Title {
  title_for(
    Conduct { rumbles: 12, false_alarms, has_warned: true },
    Census { emigrated, dead },
    100,
  )
}

test title_after {
  6, 74, 25 => :shepherd
  6, 74, 26 => :diligent
  6, 74, 67 => :well_meaning
  0, 75, 25 => :shepherd
  1, 75, 25 => :bell_ringer
  7, 0, 25  => :bell_ringer
  7, 0, 26  => :cried_wolf
}

test "a silent mayor's name goes only by whether anyone died" {
  (silent, unwarned_dead) = (Conduct { rumbles: 12 }, each(0, 1, 100))
  expect title_for(silent, Census { dead: 0 }, unwarned_dead) == :lucky
  expect title_for(silent, Census { dead: 1 }, unwarned_dead) == :sleeper
}

test "a false alarm is a rumble with an order in any week, and no eruption" (
  seed: u64,
  orders: [household.Warning; 15],
  village: Village,
) {
  // Each year's warning is given in the rumble's first week, and lifted in its second.
  ended = play_by(seed, [silence], (edit game) => {
    if game.date.turn is :week(index) {
      game.set_warning(village, if index == 0 { orders[game.date.year - 1] } else { :calm })
    }

    game.advance()
  })

  var expected = Conduct {}
  for at, year in (ended.revelation() else panic("the term is over")).years {
    if year.rumble is none { continue }
    expected.rumbles += 1
    if orders[at] is not :calm { expected.has_warned = true }
    if orders[at] is :evacuate and not year.erupts() { expected.false_alarms += 1 }
  }

  expect conduct_in(ended.chronicle) == expected
}

test "a pledge that stood for a week counts as a watch, and one withdrawn sooner doesn't" (
  seed: u64,
  village: Village,
  does_stand: Bool,
) {
  var pledged = Game(seed), watched = Game(seed)
  while not pledged.is_over() {
    if pledged.date.turn is :week(_) and not pledged.has_ever_pledged {
      pledged.set_pledge(village, true)
      if does_stand {
        watched.set_warning(village, :watch)
      } else {
        pledged.set_pledge(village, false)
      }
    }

    pledged.advance()
    watched.advance()
  }

  expect conduct_in(pledged.chronicle) == conduct_in(watched.chronicle)
  expect conduct_in(pledged.chronicle).has_warned == does_stand
}

test "the twin is the game that a silent mayor had reached" (seed: u64, turns: u8) {
  twin = unwarned_twin(play(seed, [warn_all(:evacuate)], turns))
  expect twin.chronicle == play(seed, [silence], turns).chronicle
}

test "silence, panic and resignation are each remembered for what they were" {
  expect write(play(7, [silence])).contains("the Sleeper")

  // Island 7's worst eruptions come while people still obey, and island 1's comes in year 12.
  expect write(play(7, [warn_all(:evacuate)])).contains("the Bell Ringer")
  expect write(play(1, [warn_all(:evacuate)])).contains("Cried Wolf")
  expect write(play(7, [silence], turns: 2)).contains("You resigned in year 2")
}

// Types the lines, and then `each_turn` to the end of the term. Returns the last reply.
fn ending_after(seed: u64, lines: Str, each_turn: Str = "next") -> Text {
  var game = Game(seed)
  _ = enter(edit game, lines)
  enter_to_the_end(edit game, each_turn)
}

test "a mayor who gave the right order but saved few is the Well-Meaning, and not the Sleeper" {
  spoke = ending_after(71, "{"next; ".repeat(13)}evacuate all")
  expect spoke.contains("killed 263 people") and spoke.contains("it would have killed 372.")
  expect spoke.contains("remembers you as the Well-Meaning, who spoke but saved too few.")

  silent = ending_after(71, "next")
  expect silent.contains("killed 372 people") and silent.contains("remembers you as the Sleeper")
}

test "an order and a pledge that nobody heard leave the Sleeper, with a report on relief" {
  told = ending_after(71, "{"next; ".repeat(13)}evacuate all; pledge all; calm all; unpledge all")
  expect told.contains("killed 372 people") and told.contains("remembers you as the Sleeper")
  expect told.contains(
    "You paid 0 crowns in relief, let 0 crowns go unpaid, and left 0 crowns in the chest."
  )
}

test "if the mountain strikes no village, the mayor is the Lucky, unless for crying wolf" {
  (each_turn, emigrated, name) = each(
    ("next", 0, "the Lucky"),
    ("watch all; next", 0, "the Lucky"),
    ("evacuate all; next", 77, "the Mayor Who Cried Wolf"),
  )

  told = ending_after(335, "next", each_turn)
  expect told.count("ERUPTION") == 1 and told.contains("struck no village.")
  expect told.contains("killed 0 people, and {emigrated} left for good.")
  expect told.contains("remembers you as {name}.")
}

test "one false alarm is crying wolf, if enough people leave for good" {
  told = ending_after(425, "next; evacuate a")
  expect told.contains("killed 648 people, and 84 left for good.")
  expect told.contains("it would have killed 645.")
  expect told.contains("remembers you as the Mayor Who Cried Wolf.")
}

test "a mayor who never spoke hasn't cried wolf, however many the mountain drove away" {
  expect write(play(425, [silence])).contains("the Sleeper")
}

test "a mayor who ordered everyone out in every rumble has, however few got away" {
  expect write(play(182, [warn_all(:evacuate)])).contains("Cried Wolf")
}

test "the verdict gives the term's own toll, beside a silent mayor's" (seed: u64) {
  (game, silent) = (play(seed, [warn_all(:evacuate)]), play(seed, [silence]))
  census = game.island.census()
  expect squeezed(write(game)).contains(
    "killed {people(census.dead)}, and {census.emigrated} left for good. Under a mayor who shared "
      + "the taxes equally and gave no warnings, it would have killed {silent.island.census().dead}."
  )
}

test "playing as the mayor whom the verdict describes gives the toll that it says" (
  seed: u64,
  shares: Shares,
) {
  told = squeezed(write(play(seed, [Decision { ..silence, shares }])))

  // A reader takes the other mayor to differ only in the ways that the verdict names.
  their_shares = if told.contains("shared the taxes equally") { equal_shares } else { shares }
  described = play(seed, [Decision { ..silence, shares: their_shares }])
  expect told.contains("it would have killed {described.island.census().dead}.")
}

test "a mayor who saves lives by pledges alone is no Sleeper, though the chronicle has no watch" {
  var game = Game(15)
  _ = enter(edit game, "spend 1 1 1 1")
  told = enter_to_the_end(edit game, "pledge all; next")
  expect told.contains("killed 136 people, and 0 left for good")
  expect told.contains("it would have killed 253.") and told.contains("the Diligent")
  expect told.contains("(calm, pledge all)") and not told.contains("watch all")
}

// What the verdict says of relief after these lines, if anything.
fn account_after(lines: Str) -> Text? {
  var game = Game(10)
  told = enter(edit game, "{lines}; resign")
  account = try told.cut_text("You paid ").1
  "{account.cut('.').0}"
}

test "the verdict accounts for the chest, if the mayor ever used it or pledged" {
  expect account_after("spend 3 3 3 1; next; evacuate c; pledge c; next; next")
    == "60 crowns in relief, let 42 crowns go unpaid, and left 0 crowns in the chest"
  expect account_after(each("spend 1 1 1 1; next", "spend 1 1 1 1; next; e a; p a; next"))
    == "0 crowns in relief, let 0 crowns go unpaid, and left 150 crowns in the chest"
  expect account_after("next; pledge a; unpledge a")
    == "0 crowns in relief, let 0 crowns go unpaid, and left 0 crowns in the chest"
  expect account_after(each("next; evacuate a; next; next", "next; unpledge a")) is none
}

test "the verdict says what a mayor resigned owing, even if the chest could have paid it" {
  var broke = Game(10), solvent = Game(10), clear = Game(10)
  expect enter(edit broke, "next; evacuate all; pledge all; next; resign").contains(
    "You paid 0 crowns in relief, let 0 crowns go unpaid, and left 0 crowns in the chest. "
      + "You resigned owing 209 crowns. You resigned in year 1"
  )
  expect enter(edit solvent, "spend 1 1 1 1; next; evacuate e; pledge e; next; resign")
    .contains("left 150 crowns in the chest. You resigned owing 59 crowns.")
  expect enter(edit clear, "spend 1 1 1 1; next; evacuate e; pledge e; resign")
    .contains("left 150 crowns in the chest. You resigned in year 1")
}

// All the relief that has been earned, going by the chronicle's departures, less what has lapsed.
fn earned_by_the_living(game: Game) -> Int {
  var earned = 0
  for entry in game.chronicle {
    :rumbled(week) = entry.event else continue
    for response in week.responses.filter(it => it.notice.is_pledged) {
      rate = if response.village.harvest == week.bulletin.season { 2 } else { 1 }
      earned += rate * response.departure.departed
    }
  }

  earned - lapsed_debts(game)
}

// The sum that follows these words, or 0 if they aren't there.
fn figure_after(told: Str, words: Str) -> Int {
  rest = told.cut_text(words).1 else return 0
  rest.cut(' ').0.replace(",", "").to_int() else panic("a sum follows")
}

test "however a term ends, the verdict tells of every crown that the living earned" (
  seed: u64,
  decisions: Decisions,
) {
  turns = each(2, 3, 9, 30, whole_term)
  var told = ""
  var game = play_by(seed, decisions, turns, (edit played) => { told = enter(edit played, "next") })
  if not game.is_over() { told = enter(edit game, "resign") }
  (paid, unpaid) = (figure_after(told, "You paid "), figure_after(told, "in relief, let "))
  owing = figure_after(told, "in the chest. You resigned owing ")
  expect paid + unpaid + owing == earned_by_the_living(game)
  expect told.contains("resigned owing") == (owing > 0)
}

test "the verdict adds up every rumble's relief, and says that the other mayor gave none" {
  var game = Game(7)
  _ = enter(edit game, "spend 3 3 3 1")
  told = enter_to_the_end(edit game, "evacuate all; pledge all; next")
  var saved = 0, unpaid = 0
  for entry in game.chronicle {
    if entry.event is :spent(spent) { saved += spent.chest }
    if entry.event is :ended(outcome) { unpaid += outcome.relief.unpaid.crowns }
  }

  expect told.contains(
    "paid {saved - game.chest} crowns in relief, let {unpaid.with_commas()} crowns"
  )
  expect told.contains("three works, and gave no warnings or pledges, it would have killed 281.")
}
