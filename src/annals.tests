import ./household
import ./playing { Decision, play, squeezed }

// The numbers that a reader should find for the entry, in order and in their own words.
fn facts_of(entry: Entry) -> List<Text> {
  var facts = List<Text>()
  match entry.event {
    :founded(founders) => facts.push("over {founders.sum(it => it.members)} people")
    :settled(settlers) => facts.push("Year {entry.year} {settlers.sum(it => it.members)} settlers")
    :spent(spent) => {
      facts.push(
        "Spent {spent.instruments} on instruments, {spent.roads} on roads and {spent.boats} on boats"
      )
      if spent.chest > 0 { facts.push("Put {spent.chest} in the relief chest") }
    }
    :slept => facts.push("slept")
    :rumbled(week) => {
      for response in week.responses {
        departed = response.departure.departed
        if departed > 0 { facts.push(" {departed} left {response.village.title}") }
      }

      sailed = week.crossings.sum(trip => trip.passengers)
      if sailed > 0 { facts.push(" {sailed} sailed.") }
    }
    :ended(outcome) => {
      facts.push(
        outcome.eruption.map(it => "A {it.force} ERUPTION on the {compass_point(it.bearing)} flank")
          else "came to nothing"
      )
      at_home = outcome.losses.sum(it => if it.was_on_quay { 0 } else { it.family.members })
      on_quay = outcome.losses.sum(it => it.family.members) - at_home
      returned = outcome.crossings_home.sum(trip => trip.passengers)
      emigrated = outcome.emigrants.sum(it => it.members)
      if at_home > 0 { facts.push("Dead at home: {people(at_home)}") }
      if on_quay > 0 { facts.push("Dead on the quay: {people(on_quay)}") }
      if returned > 0 { facts.push(" {returned} sailed home") }
      if emigrated > 0 { facts.push("Gone for good: {people(emigrated)}") }
    }
  }

  facts
}

test "the written chronicle has every number that was recorded, in order" (
  seed: u64,
  decision: Decision,
) {
  game = play(seed, [decision])
  var rest = squeezed(write(game.chronicle, game.island))
  for fact in game.chronicle.flat_map(entry => facts_of(entry)) {
    (_, after) = rest.cut_text(fact)
    expect after is not none
    rest = "{after else ""}"
  }
}

fn numbers_for(households: [household.Household]) -> Text {
  counts = household.Place.all.map(
    place => households.filter(it => it.place == place).sum(it => it.family.members)
  )
  "{counts.map(count => "{count}").join(" ")} {counts.sum()}"
}

test "the written census counts each household in its own village and place" (
  seed: u64,
  decision: Decision,
  turns: u8,
) {
  island = copy play(seed, [decision], turns % 60).island
  var expected = "Trust Home Quay Away Emigrated Dead Total"
  for village in Village.all {
    households = island.households.filter(it => it.family.village == village)
    living_here = households.filter(it => it.place is not (:dead | :emigrated))
    trust = if living_here.is_empty() {
      "-"
    } else {
      "{living_here.sum(it => it.trust) / living_here.size}"
    }

    expected.add(" {village.title} {trust} {numbers_for(households)}")
  }

  expect squeezed(census(island)) == "{expected} The island {numbers_for(island.households)}"
}
