import ./budget { Shares }
import ./handbook
import ./instruments { Estimate }
import ./playing { Decision, play_by, squeezed }

fn rows_of(text: Str) -> List<Text> { text.lines().map(line => squeezed(line)) }

test "a week's screen has each reading under its own heading, with its own margin" {
  reading = Reading {
    depth: Estimate { value: 4100, margin: 900 },
    gas: Estimate { value: 61, margin: 14 },
    swelling: Estimate { value: 52, margin: 15 },
    bearing: Estimate { value: 80, margin: 36 },
  }

  expect rows_of(readings([Bulletin { season: :winter, week: 3, shaking: :strong, reading }])) == [
    "Week Depth Gas Swelling Bulge Shaking",
    "3 4100 ±900 m 61 ±14 52 ±15 cm E 080° ±36° strong",
  ]
}

table harvest_of(village: Village) -> Str {
  :ashgrove   => "grape harvest"
  :bellwater  => "barley harvest"
  :cinderfold => "wool harvest"
  :dunmere    => "olive harvest"
  :eelhaven   => "herring harvest"
}

fn expect_true_week(game: Game, decision: Decision) {
  latest = copy game.bulletins().last() else panic("a week has a bulletin")
  screen = current(game)
  expect screen.contains("Year {game.date.year} of 15, {latest.season}: week {latest.week} of")
  expect screen.contains("{feel_of(latest.shaking)}\n\n{readings(game.bulletins())}")
  expect screen.contains(keepers_remark(latest.reading))
  expect screen.contains("The boats take {boats.seats(boats.fleet(game.worth.boats))}.")
  rows = rows_of(screen)
  for village in Village.all {
    count = game.island.census_of(village)
    trust = game.island.trust_in(village).map(trust => "{trust}") else "-"
    harvest = if village.harvest == latest.season { " {harvest_of(village)}" } else { "" }
    expect rows.has(
      "{village.title} {direction(village.bearing)} {decision.notices[Int(village)].warning} {trust} "
        + "{count.home} {count.quay} {count.mainland} {village.road_capacity(game.worth.roads)}{harvest}"
    )
  }
}

test "a week's screen has this rumble's bulletins, and each village as it stands" (
  seed: u64,
  decision: Decision,
) {
  _ = play_by(seed, [decision], (edit game) => {
    if game.date.turn is :week(_) { expect_true_week(game, decision) }
    game.advance()
  })
}

test "a harvest is named by one of its fruit, though the guide speaks of many" {
  (seed, title, harvest) =
    each((u64(13), "Dunmere", " olive harvest"), (22, "Ashgrove", " grape harvest"))
  var game = Game(seed)
  game.advance()
  expect rows_of(current(game)).any(row => row.starts_with(title) and row.ends_with(harvest))
  expect handbook.guide().contains(each("olives, in winter", "grapes, in autumn"))
}

fn expect_true_budget(game: Game, shares: Shares) {
  var approved = copy game
  approved.advance()
  :spent(spent) = approved.chronicle[game.chronicle.size].event else panic("a council spends")
  margins = instruments.margins(approved.worth.instruments)
  roads = Village.all.map(village => village.road_capacity(approved.worth.roads))
  fleet = boats.fleet(approved.worth.boats)
  taxes = spent.instruments + spent.roads + spent.boats + spent.chest
  residents = game.island.households.filter(it => it.is_resident()).sum(it => it.family.members)
  expect rows_of(budget(game)) == [
    "{residents} islanders have paid {taxes} crowns in taxes.",
    "",
    "Share Crowns You would then have",
    "instruments {shares.instruments} {spent.instruments} depth to ±{margins.depth} m, "
      + "gas to ±{margins.gas}, bulge to ±{margins.bearing}°",
    "roads {shares.roads} {spent.roads} room for {roads.sum()} a week, {roads[0]} of them from Ashgrove",
    "boats {shares.boats} {spent.boats} {fleet.size.with_noun("boat", "boats")}, to carry {boats.seats(fleet)} a week",
    "chest {shares.chest} {spent.chest} {crowns(approved.chest)} saved for relief",
  ]
}

test "the council gets what its budget promised" (seed: u64, decision: Decision) {
  _ = play_by(seed, [decision], (edit game) => {
    if game.date.turn is :council { expect_true_budget(game, decision.shares) }
    game.advance()
  })
}

fn remark_on(depth: Size, gas: Size, swelling: Size) -> Text {
  keepers_remark(Reading {
    depth: Estimate { value: depth, margin: 0 },
    gas: Estimate { value: gas, margin: 0 },
    swelling: Estimate { value: swelling, margin: 0 },
    bearing: Estimate { value: 0, margin: 0 },
  })
}

test remark_on {
  1000, 29, 80 => "The keeper says: \"If that gas is right, it's dying out.\""
  751, 30, 49  => "The keeper says: \"If the gas holds, a small eruption in 2 weeks.\""
  750, 30, 50  => "The keeper says: \"If the gas holds, a large eruption this very week.\""
  0, 60, 75    => "The keeper says: \"If the gas holds, a great eruption this very week.\""
}
