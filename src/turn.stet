// One turn, in the order that it happens: a council or a week, and then perhaps the end of the
// rumble and of the year. The claims' terms are defined in turn_specs.stet. Where a step repeats
// a claim of `advance`, that keeps its proof quick and steady.
part of game

// Carries out the mayor's decision, and moves on to the next one.
pub fn Game.advance(edit self) {
  require not @is_over()

  // The volcano alone decides when a rumble starts and how long it lasts.
  claim is_next_date(@volcano, old @date, @date)

  // Warnings and pledges stand from week to week, and are lifted when a rumble ends.
  claim if (old @date).turn is :week(_) and @date.turn is not :week(_) {
    @notices == no_notices()
  } else {
    @notices == old @notices
  }

  // The taxes go to the works and the chest, in the mayor's shares, and no crown goes missing.
  claim if (old @date).turn is :council {
    taxes = (old @island).taxes((old @date).year)
    @worth == (old @worth).renewed((old @shares).divide(taxes))
      and crowns_added(old @worth, @worth) + @chest - old @chest == taxes
  } else {
    @worth == old @worth
  }

  // A council changes no household, and the settlers who may follow it have no past.
  claim if (old @date).turn is :council { island.only_gains_newcomers(old @island, @island) }

  // An order is remembered until the rumble ends. If it was needless, it then costs trust.
  claim if (old @date).turn is :week(index) { is_week_lived(old self, index, @island) }

  // The chronicle's next entry is the true record of this decision.
  claim @chronicle.get((old @chronicle).size) is some(entry) and is_true_record(old self, entry)

  // The boats take people off once a week. Each step that uses any claims that they were paid for.
  claim never uses Island.cross except [Game.pass_week, Game.end_rumble, Game.end_year]
  claim Island.sail.calls.size == if (old @date).turn is :council { 0 } else { 1 }

  // All else that happens to the islanders is in the two steps that two_mountains.stet covers.
  claim never uses Island.face_week except [Game.pass_week]
  claim never uses Island.suffer except [Game.pass_week]
  claim never uses Island.pay_relief except [Game.pass_week]
  claim never uses Island.look_back except [Game.pass_week]
  claim never uses Island.stand_down except [Game.pass_week]

  match @date.turn {
    :council => @hold_council()
    :week(index) => @pass_week(index)
    :over => panic("the term is over")
  }
}

fn Game.hold_council(edit self) {
  proved require @date.turn is :council
  claim @chronicle.get((old @chronicle).size) is some(entry) and is_true_record(old self, entry)
  claim island.only_gains_newcomers(old @island, @island)

  spent = @spending()
  @worth = @worth.renewed(spent)
  @chest += spent.chest
  @chronicle.push(Entry { year: @date.year, event: :spent(spent) })
  if @volcano.years[@date.year - 1].rumble is none {
    @chronicle.push(Entry { year: @date.year, event: :slept })
    @end_year()
  } else {
    @date.turn = :week(0)
  }
}

fn Game.pass_week(edit self, index: Size) {
  proved require @date.turn == :week(index)
  claim @chronicle.get((old @chronicle).size) is some(entry) and is_true_record(old self, entry)
  claim is_week_lived(old self, index, @island)
  claim is_next_date(@volcano, old @date, @date)

  // The warnings, the pledges and the chest all stand until the rumble ends.
  claim if @date.turn is :week(_) {
    @notices == old @notices and @chest == old @chest
  } else {
    @notices == no_notices()
  }

  // Each village hears its own warning and pledge, and feels the shaking that the mayor was shown.
  claim before Island.face_week(_, village, notice, felt) {
    rumble = (old self).rumble()
    notice == (old self).notice(village)
      and felt.season == rumble.season
      and felt.shaking == rumble.weeks[index].shaking
      and felt.roads_worth == (old @worth).roads
  }

  claim before Island.cross(_, fleet, _, _) { fleet == boats.fleet((old @worth).boats) }

  // The boats wait for this week's arrivals at the quay.
  claim before Island.face_week(_, _, _, _) { Island.sail never called }
  claim Island.sail.calls.size == 1

  shown = bulletin(@rumble(), index, @worth.instruments)
  conditions = Conditions {
    season: shown.season,
    shaking: shown.shaking,
    roads_worth: @worth.roads,
  }

  responses = face_week_everywhere(edit @island, @notices, conditions)
  crossings = @island.sail(boats.fleet(@worth.boats))
  still_on_quay = @island.census().quay
  @chronicle.push(Entry {
    year: @date.year,
    event: :rumbled(WeekRecord { bulletin: shown, responses, crossings, still_on_quay }),
  })

  prove every i, was in (old @island).households { has_heard(was, @island.households[i], @notices) }

  if index + 1 < @rumble().weeks.size {
    @date.turn = :week(index + 1)
  } else {
    @end_rumble()
    prove is_week_lived(old self, index, @island)
    @end_year()
  }
}

fn face_week_everywhere(
  edit people: Island,
  notices: Notices,
  conditions: Conditions,
) -> List<Response> {
  claim has_each_decision(result, notices)
  claim island.people_in(people.households, :quay)
    == island.people_in((old people).households, :quay) + chronicle.departures_in(result)
  claim island.people_in(people.households, :mainland)
    == island.people_in((old people).households, :mainland)
  claim island.people_in(people.households, :emigrated)
    == island.people_in((old people).households, :emigrated)
  claim people.households.size == (old people).households.size
  claim every i, was in (old people).households { has_heard(was, people.households[i], notices) }

  var responses = List<Response>()
  for at, village in Village.all {
    invariant people.households.size == (old people).households.size
    invariant every i, was in (old people).households {
      now = people.households[i]
      if Int(was.family.village) < at { has_heard(was, now, notices) } else { now == was }
    }

    notice = notices[Int(village)]
    departure = people.face_week(village, notice, conditions)
    still_home = people.census_of(village).home
    responses.push(Response { village, notice, departure, still_home })
  }

  responses
}

fn Game.end_rumble(edit self) {
  proved require @date.turn is :week(_)
  claim before Island.cross(_, fleet, _, _) { fleet == boats.fleet((old @worth).boats) }

  // People suffer and judge the eruption that there really was, and a near miss is none.
  claim before Island.suffer(_, blast, _) { is_true_ending(old @volcano, (old @date).year, blast) }
  claim before Island.look_back(_, year, seen) {
    year == (old @date).year and is_true_ending(old @volcano, year, seen)
  }

  // Nobody is brought home into the eruption, or before they've judged the mayor.
  claim before Island.suffer(people, _, _) { people == old @island }
  claim before Island.look_back(_, _, _) {
    Island.cross never called and Island.stand_down never called
  }

  // Debts are settled once, from the real chest, after the deaths and before anyone judges.
  claim Island.pay_relief.calls.size == 1
  claim before Island.pay_relief(_, chest) { chest == old @chest }
  claim last Island.pay_relief returned payout and @chest == payout.in_chest
  claim before Island.suffer(_, _, _) { Island.pay_relief never called }
  claim before Island.look_back(_, _, _) { Island.pay_relief returned _ }

  claim Island.suffer.calls.size == if (old self).rumble().ending is :erupted(_) { 1 } else { 0 }
  claim @island.is_everyone_home()
  claim @island.households.size == (old @island).households.size
  claim every i, was in (old @island).households {
    remembers_the_rumble(
      was,
      @island.households[i],
      was.alarm.highest is :evacuate,
      (old self).rumble().ending,
    )
  }

  eruption = visible_part(@rumble().ending)
  var luck = random.stream(@seed, luck_streams + @date.year)
  losses = if eruption is some(blast) { @island.suffer(blast, edit luck) } else { List<Loss>() }
  relief = @island.pay_relief(@chest)
  @chest = relief.in_chest
  @island.look_back(@date.year, eruption)
  emigrants = @island.stand_down()
  crossings_home = @island.bring_home(boats.fleet(@worth.boats))
  opinions = Village.all.filter_map(village => opinion_in(@island, village, @date.year))
  @chronicle.push(Entry {
    year: @date.year,
    event: :ended(Outcome { eruption, losses, relief, emigrants, crossings_home, opinions }),
  })

  @notices = no_notices()
}

// Nobody on the island learns how close a stalled rumble came.
fn visible_part(ending: Ending) -> Eruption? {
  match ending {
    :stalled(_) => none
    :erupted(eruption) => eruption
  }
}

fn opinion_in(island: Island, village: Village, year: Int) -> Opinion? {
  Opinion {
    village,
    experience: try island.mood_in(village),
    trust: try island.trust_in(village),
    was_cheated: island.households_of(village).any(household => household.was_cheated_in(year)),
  }
}

fn Game.end_year(edit self) {
  proved require @island.is_everyone_home()
  claim island.only_gains_newcomers(old @island, @island)
  claim before Island.cross(_, fleet, _, _) { fleet == boats.fleet((old @worth).boats) }

  if @date.year == term_years {
    @date.turn = :over
    return
  }

  @date = Date { year: @date.year + 1, turn: :council }
  settlers = families.settlers(@seed, @date.year)
  @island.welcome(settlers, boats.fleet(@worth.boats))
  @chronicle.push(Entry { year: @date.year, event: :settled(settlers) })
}
