// Writes out the chronicle: what the island did and lost, year by year.
import ./boats
import ./budget { Spending }
import ./chronicle { Entry, Outcome, WeekRecord }
import ./island { Island }
import ./phrases { compass_point }
import ./prose { columns, heading, item, people }
import ./villages { Village }

pub fn write(chronicle: [Entry], island: Island) -> Text {
  var text = heading("The chronicle")
  for year in chronicle.chunks_by(entry => entry.year) {
    text.add("Year {year[0].year}\n")
    for entry in year { text.add(write_entry(entry)) }
  }

  "{text}\n{census(island)}"
}

fn write_entry(entry: Entry) -> Text {
  match entry.event {
    :founded(founders) => "  The mayor took office over {people(founders.sum(it => it.members))}.\n"
    :settled(settlers) => "  {settlers.sum(family => family.members)} settlers came.\n"
    :spent(spent) => write_spending(spent)
    :slept => "  The mountain slept.\n"
    :rumbled(week) => write_week(week)
    :ended(outcome) => write_outcome(outcome)
  }
}

fn write_spending(spent: Spending) -> Text {
  saved = if spent.chest > 0 { "  Put {spent.chest} in the relief chest.\n" } else { "" }
  "  Spent {spent.instruments} on instruments, {spent.roads} on roads and "
    + "{spent.boats} on boats.\n{saved}"
}

// A week in which nothing was said and nobody moved isn't worth the ink.
fn write_week(week: WeekRecord) -> Text {
  start = if week.bulletin.week == 1 {
    "  The mountain rumbled in {week.bulletin.season}.\n"
  } else {
    ""
  }

  departures = week.responses
    .filter(response => response.departure.departed > 0)
    .map(response => "{response.departure.departed} left {response.village.title}")
  sailed = boats.passengers(week.crossings)
  moves = if sailed > 0 { departures + ["{sailed} sailed"] } else { departures }
  was_silent = week.responses.all(response => response.is_unbidden())
  if moves.is_empty() and was_silent { return start }
  moved = if moves.is_empty() { "Nobody left" } else { moves.join(", ") }
  pledged = phrases.pledges(week).map(words => ", {words}") else ""
  start + item("Week {week.bulletin.week} ({phrases.orders(week)}{pledged}): {moved}.")
}

fn write_outcome(outcome: Outcome) -> Text {
  ending = if outcome.eruption is some(eruption) {
    flank = compass_point(eruption.bearing)
    item("A {eruption.force} ERUPTION on the {flank} flank struck {phrases.struck_by(eruption)}.")
      + phrases.deaths(outcome.losses).map(sentence => item(sentence)).join("")
  } else {
    "  It came to nothing.\n"
  }

  relief = phrases.relief(outcome.relief).map(sentences => item(sentences)) else ""
  returned = boats.passengers(outcome.crossings_home)
  homecoming = if returned > 0 { "  {returned} sailed home.\n" } else { "" }
  ending
    + relief
    + homecoming
    + (phrases.emigration(outcome.emigrants).map(sentence => item(sentence)) else "")
}

pub fn census(island: Island) -> Text {
  var rows: List<List<Text>> = [["", "Trust", "Home", "Quay", "Away", "Emigrated", "Dead", "Total"]]
  for village in Village.all {
    trust = island.trust_in(village).map(trust => "{trust}") else "-"
    rows.push(census_row(village.title, trust, island.census_of(village)))
  }

  rows.push(census_row("The island", "", island.census()))
  columns(rows, "lrrrrrrr")
}

fn census_row(title: Str, trust: Str, count: island.Census) -> List<Text> {
  numbers = [count.home, count.quay, count.mainland, count.emigrated, count.dead, count.total()]
  var row: List<Text> = [title, trust]
  row.append(numbers.map(number => "{number}"))
  row
}
