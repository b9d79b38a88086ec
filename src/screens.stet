// What the mayor sees before each decision.
import ./boats
import ./chronicle { Bulletin }
import ./game { Game }
import ./instruments { Reading }
import ./phrases { direction }
import ./prose { columns, crowns, heading, listed, paragraph }
import ./villages { Village }
import ./volcano { Shaking, climb_per_gas, stall_gas, term_years }

pub fn current(game: Game) -> Text {
  year = "Year {game.date.year} of {term_years}"
  bulletins = game.bulletins()
  latest = bulletins.last() else return heading("{year}: the council") + budget(game)
  heading("{year}, {latest.season}: week {latest.week} of the rumble")
    + "{feel_of(latest.shaking)}\n\n{readings(bulletins)}\n"
    + paragraph(keepers_remark(latest.reading))
    + "\n"
    + villages_table(game, latest)
    + "\n"
    + pledges(game)
}

// The next thing to type. It's a whole line, like everything else that's printed.
pub fn prompt(game: Game) -> Text {
  if game.date.turn is :council {
    "> spend INSTRUMENTS ROADS BOATS [CHEST], or Enter to approve this budget\n"
  } else {
    "> calm, watch, evacuate, pledge or unpledge VILLAGES, or Enter to end the week\n"
  }
}

pub fn budget(game: Game) -> Text {
  spent = game.spending()
  worth = game.worth.renewed(spent)
  margins = instruments.margins(worth.instruments)
  roads = Village.all.map(village => village.road_capacity(worth.roads))
  fleet = boats.fleet(worth.boats)
  rows: List<List<Text>> = [
    ["", "Share", "Crowns", "You would then have"],
    [
      "instruments",
      "{game.shares.instruments}",
      "{spent.instruments}",
      "depth to ±{margins.depth} m, gas to ±{margins.gas}, bulge to ±{margins.bearing}°",
    ],
    [
      "roads",
      "{game.shares.roads}",
      "{spent.roads}",
      "room for {roads.sum()} a week, {roads[Int(Village.ashgrove)]} of them from Ashgrove",
    ],
    [
      "boats",
      "{game.shares.boats}",
      "{spent.boats}",
      "{fleet.size.with_noun("boat", "boats")}, to carry {boats.seats(fleet)} a week",
    ],
    [
      "chest",
      "{game.shares.chest}",
      "{spent.chest}",
      "{crowns(game.chest + spent.chest)} saved for relief",
    ],
  ]

  taxes = game.island.taxes(game.date.year)
  "{game.island.census().home} islanders have paid {taxes} crowns in taxes.\n\n"
    + columns(rows, "lrrl")
}

table feel_of(shaking: Shaking) -> Str {
  :faint   => "Cups rattle on their shelves."
  :strong  => "The church bells ring by themselves."
  :violent => "Walls crack, and nobody sleeps indoors."
}

fn readings(bulletins: [Bulletin]) -> Text {
  var rows: List<List<Text>> = [["Week", "Depth", "Gas", "Swelling", "Bulge", "Shaking"]]
  for bulletin in bulletins {
    Reading { depth, gas, swelling, bearing } = bulletin.reading
    rows.push([
      "{bulletin.week}",
      "{depth.value} ±{depth.margin} m",
      "{gas.value} ±{gas.margin}",
      "{swelling.value} ±{swelling.margin} cm",
      "{direction(bearing.value)} ±{bearing.margin}°",
      "{bulletin.shaking}",
    ])
  }

  columns(rows, "rrrrrl")
}

// The keeper of the observatory takes the latest reading at face value, and knows nothing more.
fn keepers_remark(reading: Reading) -> Text {
  if reading.gas.value < stall_gas {
    return "The keeper says: \"If that gas is right, it's dying out.\""
  }

  weeks = reading.depth.value.ceil_div(reading.gas.value * climb_per_gas)
  when = if weeks <= 1 { "this very week" } else { "in {weeks} weeks" }
  force = volcano.force_of(reading.swelling.value)
  "The keeper says: \"If the gas holds, a {force} eruption {when}.\""
}

fn villages_table(game: Game, bulletin: Bulletin) -> Text {
  var rows: List<List<Text>> = [
    ["Village", "Side", "Warning", "Trust", "Home", "Quay", "Away", "Road"],
  ]
  for village in Village.all {
    census = game.island.census_of(village)
    rows.push([
      village.title,
      direction(village.bearing),
      "{game.notice(village).warning}",
      game.island.trust_in(village).map(trust => "{trust}") else "-",
      "{census.home}",
      "{census.quay}",
      "{census.mainland}",
      "{village.road_capacity(game.worth.roads)}",
      if village.harvest == bulletin.season { village.harvest_name } else { "" },
    ])
  }

  seats = boats.seats(boats.fleet(game.worth.boats))
  columns(rows, "lrlrrrrrl")
    + "  Road is how many can get to the quay in a week. The boats take {seats}.\n"
}

pub fn warnings(game: Game) -> Text {
  paragraph(
    Village.all.map(village => "{village.title}: {game.notice(village).warning}.").join(" ")
  )
}

pub fn pledges(game: Game) -> Text {
  pledged = Village.all.filter(village => game.notice(village).is_pledged)
  names = if pledged.is_empty() { "no village" } else { listed(pledged.map(it => "{it.title}")) }
  (owed, at_stake) = (game.island.owed().with_commas(), game.owed_if_all_left().with_commas())
  paragraph("Relief is pledged to {names}. The chest holds {crowns(game.chest)}.")
    + paragraph("You owe {owed} so far, and would owe {at_stake} if everyone under a pledge left.")
}
