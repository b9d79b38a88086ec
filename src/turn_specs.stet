// The terms that turn.stet's claims use. None of this runs. Keep it apart from the code that it
// checks, however alike they look.
part of game

spec fn is_next_date(volcano: Volcano, before: Date, after: Date) -> Bool {
  weeks = if volcano.years[before.year - 1].rumble is some(rumble) { rumble.weeks.size } else { 0 }
  weeks_done = if before.turn is :week(index) { index + 1 } else { 0 }
  if weeks_done < weeks {
    after.year == before.year and after.turn is :week(index) and index == weeks_done
  } else if before.year < term_years {
    after.year == before.year + 1 and after.turn is :council
  } else {
    after.turn is :over
  }
}

// Whether the household heard an order earlier in this rumble, or is at home to hear one now.
spec fn is_under_order(household: Household, notices: Notices) -> Bool {
  household.alarm.highest is :evacuate
    or (household.place is :home and notices[Int(household.family.village)].warning is :evacuate)
}

// Whether it now remembers just the orders that it has heard, and hasn't yet judged them.
spec fn has_heard(was: Household, now: Household, notices: Notices) -> Bool {
  (now.alarm.highest is :evacuate) == is_under_order(was, notices)
    and now.family == was.family
    and now.memories == was.memories
    and now.trust == was.trust
    and now.is_resident() == was.is_resident()
}

// Whether a household that lived through the rumble remembers it, and minds a needless order.
spec fn remembers_the_rumble(
  was: Household,
  now: Household,
  was_ordered: Bool,
  ending: Ending,
) -> Bool {
  is_struck = ending is :erupted(eruption) and was.family.village.is_struck_by(eruption)
  if not was.is_resident() or now.place is :dead { return true }
  now.memories.size == was.memories.size + 1
    and (is_struck or not was_ordered or now.trust < was.trust or now.trust == 0)
}

spec fn is_week_lived(game: Game, index: Int, after: Island) -> Bool {
  opaque
  rumble = game.volcano.years[game.date.year - 1].rumble else return false
  game.island.households.size <= after.households.size and every i, was in game.island.households {
    if index + 1 < rumble.weeks.size {
      has_heard(was, after.households[i], game.notices)
    } else {
      remembers_the_rumble(
        was,
        after.households[i],
        is_under_order(was, game.notices),
        rumble.ending,
      )
    }
  }
}

spec fn is_true_record(game: Game, entry: Entry) -> Bool {
  opaque
  entry.year == game.date.year and match entry.event {
    :spent(spent) => game.date.turn is :council and spent == game.spending()
    :rumbled(week) => game.date.turn is :week(index)
      and week.bulletin == bulletin(game.rumble(), index, game.worth.instruments)
      and has_each_decision(week.responses, game.notices)
      and week.still_on_quay
        == island.people_in(game.island.households, :quay)
          + chronicle.departures_in(week.responses)
          - boats.aboard(week.crossings)
    :founded(_) | :settled(_) | :slept | :ended(_) => false
  }
}

spec fn has_each_decision(responses: [Response], notices: [Notice]) -> Bool {
  responses.size == notices.size and every at, response in responses {
    Int(response.village) == at and response.notice == notices[at]
  }
}

// How much more the works are worth than a year's wear would have left them.
spec fn crowns_added(before: Worth, after: Worth) -> Int {
  worn = before.instruments * 4 / 5 + before.roads * 4 / 5 + before.boats * 4 / 5
  after.instruments + after.roads + after.boats - worn
}
