// The term of office, one decision at a time. Only this module holds the volcano.
part two_mountains

import random
import ./boats
import ./budget { Crowns, Shares, Spending }
import ./chronicle { Bulletin, Entry, Opinion, Outcome, Response, WeekRecord }
import ./families
import ./household { Household, Warning }
import ./instruments
import ./island { Conditions, Island, Loss }
import ./villages { Village }
import ./volcano { Ending, Eruption, Rumble, Volcano, term_years }

// The volcano and the families draw from lower streams.
const luck_streams = 200

// What the mayor is deciding. Each year has a council, and then the weeks of its rumble, if any.
pub type Turn = council | week(Size) | over
pub type YearNumber = Int where 1 <= it <= term_years
pub data Date { year: YearNumber, turn: Turn }

// Each village's warning, and whether it has a pledge, in the order of `Village.all`.
type Warnings = List<Warning> where it.size == Village.all.size
type Pledges = List<Bool> where it.size == Village.all.size

pub type Game {
  pub readonly seed: u64,
  volcano: Volcano,
  pub readonly date: Date,
  pub readonly island: Island,
  pub readonly worth: Crowns,
  pub readonly chest: Size,
  pub readonly shares: Shares,
  warnings: Warnings,
  pledges: Pledges,
  // The chronicle only has those that stood for a week.
  pub readonly has_ever_pledged: Bool = false,
  pub readonly chronicle: List<Entry>,
}
  // Nothing that the mayor does changes the volcano.
  claim every method { @volcano == old @volcano and @seed == old @seed }

  // Nothing happens to the islanders, and nothing is recorded, until a turn is taken.
  claim every method except [advance, hold_council, pass_week, end_rumble, end_year] {
    @island == old @island and @chronicle == old @chronicle and @date.year == (old @date).year
  }

  // Only a council changes what the works are worth, and only the mayor changes the shares.
  claim every method except [advance, hold_council] { @worth == old @worth }
  claim every method except [set_shares] { @shares == old @shares }

  // The chest holds every crown that was put in it, less the relief that has been paid.
  claim @chest == chronicle.saved_in(@chronicle) - chronicle.paid_in(@chronicle)

  // Only a year with a rumble has weeks.
  claim if @date.turn is :week(index) {
    @volcano.years[@date.year - 1].rumble is some(rumble) and index < rumble.weeks.size
  }

  // Nobody is left on the quay or the mainland between rumbles.
  claim if @date.turn is :council { @island.is_everyone_home() }

  // No relief is due to anyone at home, so no debt carries over to the next council.
  claim every household in @island.households {
    household.place is not :home or household.alarm.relief is :not_due
  }

  // The chronicle's boats account for everyone who has left the island and not come back.
  claim chronicle.taken_off_in(@chronicle)
    == island.people_in(@island.households, :mainland)
      + island.people_in(@island.households, :emigrated)

  // The chronicle records every arrival, death and emigration, and invents none.
  claim chronicle.arrivals_in(@chronicle) == @island.enrolled
  claim chronicle.deaths_in(@chronicle) == island.people_in(@island.households, :dead)
  claim chronicle.emigrants_in(@chronicle) == island.people_in(@island.households, :emigrated)

  // What's written in the chronicle stays written.
  claim every method {
    (old @chronicle).size <= @chronicle.size
      and every i, entry in old @chronicle { @chronicle[i] == entry }
  }

  // Every rumble ends as the volcano had it.
  claim every entry in @chronicle {
    if entry.event is :ended(outcome) { is_true_ending(@volcano, entry.year, outcome.eruption) }
  }

spec fn is_true_ending(volcano: Volcano, year: Int, seen: Eruption?) -> Bool {
  1 <= year <= term_years
    and volcano.years[year - 1].rumble is some(rumble)
    and match rumble.ending {
      :stalled(_) => seen is none
      :erupted(eruption) => seen == eruption
    }
}

pub fn Game.new(seed: u64) -> Game {
  claim result.volcano == Volcano(seed)

  founders = families.founders(seed)
  Game {
    seed,
    volcano: Volcano(seed),
    date: Date { year: 1, turn: :council },
    island: Island(founders),
    worth: Crowns { instruments: 200, roads: 200, boats: 200 },
    chest: 0,
    shares: Shares { instruments: 1, roads: 1, boats: 1 },
    warnings: all_calm(),
    pledges: no_pledges(),
    chronicle: [Entry { year: 1, event: :founded(founders) }],
  }
}

fn all_calm() -> Warnings { List.filled(Village.all.size, Warning.calm) }
fn no_pledges() -> Pledges { List.filled(Village.all.size, false) }

pub fn Game.is_over(self) -> Bool { @date.turn is :over }
pub fn Game.warning(self, village: Village) -> Warning { @warnings[Int(village)] }
pub fn Game.is_pledged(self, village: Village) -> Bool { @pledges[Int(village)] }
pub fn Game.set_shares(edit self, shares: Shares) { @shares = shares }

pub fn Game.set_warning(edit self, village: Village, warning: Warning) {
  require @date.turn is :week(_)
  claim every other: Village {
    @warning(other) == if other == village { warning } else { (old self).warning(other) }
  }

  @warnings[Int(village)] = warning
}

pub fn Game.set_pledge(edit self, village: Village, is_pledged: Bool) {
  require @date.turn is :week(_)
  claim every other: Village {
    @is_pledged(other) == if other == village { is_pledged } else { (old self).is_pledged(other) }
  }

  @pledges[Int(village)] = is_pledged
  if is_pledged { @has_ever_pledged = true }
}

// What this year's council will spend, if the shares stay as they are.
pub fn Game.spending(self) -> Spending { @shares.divide(@island.taxes(@date.year)) }

fn Game.rumble(self) -> read Rumble {
  @volcano.years[@date.year - 1].rumble else panic("only a year with a rumble has weeks")
}

// What would be owed in all, if everyone who's at home under a pledge set out.
pub fn Game.owed_if_all_left(self) -> Size {
  require @date.turn is :week(_)

  season = @rumble().season
  @island.owed() + @island.households.sum(household => {
    village = household.family.village
    if household.place is not :home or not @is_pledged(village) { return 0 }
    household.family.relief_for_leaving(village.harvest == season)
  })
}

// The bulletins of this year's rumble so far, with the current week's last.
pub fn Game.bulletins(self) -> List<Bulletin> {
  // Each reading is a measurement of that week's magma, with the instruments that were paid for.
  claim result.size == if @date.turn is :week(index) { index + 1 } else { 0 }
  claim every index, shown in result {
    shown.reading == instruments.measure(@rumble().weeks[index], @worth.instruments)
  }

  // All else that it tells is what anyone could feel.
  claim every index, shown in result {
    shown.week == index + 1
      and shown.season == @rumble().season
      and shown.shaking == @rumble().weeks[index].shaking
  }

  :week(now) = @date.turn else return []
  List.filled_by(now + 1, index => bulletin(@rumble(), index, @worth.instruments))
}

fn bulletin(rumble: Rumble, index: Int, instruments_worth: Size) -> Bulletin {
  week = rumble.weeks[index]
  Bulletin {
    season: rumble.season,
    week: index + 1,
    shaking: week.shaking,
    reading: instruments.measure(week, instruments_worth),
  }
}

// Carries out the mayor's decision, and moves on to the next one.
pub fn Game.advance(edit self) {
  require not @is_over()

  // The volcano alone decides when a rumble starts and how long it lasts.
  claim is_next_date(@volcano, old @date, @date)

  // Warnings and pledges stand from week to week, and are lifted when a rumble ends.
  claim if (old @date).turn is :week(_) and @date.turn is not :week(_) {
    @warnings == all_calm() and @pledges == no_pledges()
  } else {
    @warnings == old @warnings and @pledges == old @pledges
  }

  // The taxes go to the works and the chest, in the mayor's shares, and no crown goes missing.
  claim if (old @date).turn is :council {
    taxes = (old @island).taxes((old @date).year)
    @worth == (old @worth).renewed((old @shares).divide(taxes))
      and crowns_added(old @worth, @worth) + @chest - old @chest == taxes
  } else {
    @worth == old @worth
  }

  // A council changes no household, and the settlers who may follow it have no past.
  claim if (old @date).turn is :council { island.only_gains_newcomers(old @island, @island) }

  // An order is remembered until the rumble ends. If it was needless, it then costs trust.
  claim if (old @date).turn is :week(index) { is_week_lived(old self, index, @island) }

  // The chronicle's next entry is the true record of this decision.
  claim @chronicle.get((old @chronicle).size) is some(entry) and is_true_record(old self, entry)

  // The boats take people off once a week. Each step that uses any claims that they were paid for.
  claim never uses Island.cross except [Game.pass_week, Game.end_rumble, Game.end_year]
  claim Island.sail.calls.size == if (old @date).turn is :council { 0 } else { 1 }

  // All else that happens to the islanders is in the two steps that two_mountains.stet covers.
  claim never uses Island.warn except [Game.pass_week]
  claim never uses Island.suffer except [Game.pass_week]
  claim never uses Island.pay_relief except [Game.pass_week]
  claim never uses Island.look_back except [Game.pass_week]
  claim never uses Island.stand_down except [Game.pass_week]

  match @date.turn {
    :council => @hold_council()
    :week(index) => @pass_week(index)
    :over => panic("the term is over")
  }
}

spec fn is_next_date(volcano: Volcano, before: Date, after: Date) -> Bool {
  weeks = if volcano.years[before.year - 1].rumble is some(rumble) { rumble.weeks.size } else { 0 }
  weeks_done = if before.turn is :week(index) { index + 1 } else { 0 }
  if weeks_done < weeks {
    after.year == before.year and after.turn is :week(index) and index == weeks_done
  } else if before.year < term_years {
    after.year == before.year + 1 and after.turn is :council
  } else {
    after.turn is :over
  }
}

// Whether the household heard an order earlier in this rumble, or is at home to hear one now.
spec fn is_under_order(household: Household, warnings: Warnings) -> Bool {
  household.alarm.highest is :evacuate
    or (household.place is :home and warnings[Int(household.family.village)] is :evacuate)
}

// Whether it now remembers just the orders that it has heard, and hasn't yet judged them.
spec fn has_heard(was: Household, now: Household, warnings: Warnings) -> Bool {
  (now.alarm.highest is :evacuate) == is_under_order(was, warnings)
    and now.family == was.family
    and now.memories == was.memories
    and now.trust == was.trust
    and now.is_resident() == was.is_resident()
}

// Whether a household that lived through the rumble remembers it, and minds a needless order.
spec fn has_judged(was: Household, now: Household, was_ordered: Bool, ending: Ending) -> Bool {
  is_struck = ending is :erupted(eruption) and was.family.village.is_struck_by(eruption)
  if not was.is_resident() or now.place is :dead { return true }
  now.memories.size == was.memories.size + 1
    and (is_struck or not was_ordered or now.trust < was.trust or now.trust == 0)
}

spec fn is_week_lived(game: Game, index: Int, after: Island) -> Bool {
  opaque
  rumble = game.volcano.years[game.date.year - 1].rumble else return false
  game.island.households.size <= after.households.size and every i, was in game.island.households {
    if index + 1 < rumble.weeks.size {
      has_heard(was, after.households[i], game.warnings)
    } else {
      has_judged(was, after.households[i], is_under_order(was, game.warnings), rumble.ending)
    }
  }
}

spec fn is_true_record(game: Game, entry: Entry) -> Bool {
  opaque
  entry.year == game.date.year and match entry.event {
    :spent(spent) => game.date.turn is :council and spent == game.spending()
    :rumbled(week) => game.date.turn is :week(index)
      and week.bulletin == bulletin(game.rumble(), index, game.worth.instruments)
      and has_each_decision(week.responses, game.warnings, game.pledges)
      and week.left_on_quay
        == island.people_in(game.island.households, :quay)
          + chronicle.departures_in(week.responses)
          - boats.aboard(week.crossings)
    :founded(_) | :settled(_) | :slept | :ended(_) => false
  }
}

spec fn has_each_decision(responses: [Response], warnings: [Warning], pledges: [Bool]) -> Bool {
  responses.size == warnings.size
    and responses.size == pledges.size
    and every at, response in responses {
      Int(response.village) == at
        and response.warning == warnings[at]
        and response.is_pledged == pledges[at]
    }
}

// How much more the works are worth than a year's wear would have left them.
spec fn crowns_added(before: Crowns, after: Crowns) -> Int {
  worn = before.instruments * 4 / 5 + before.roads * 4 / 5 + before.boats * 4 / 5
  after.instruments + after.roads + after.boats - worn
}

pub fn Game.resign(edit self) { @date.turn = :over }

// The volcano's whole history, which is only told once the term is over.
pub fn Game.revelation(self) -> Volcano? {
  claim result == if @is_over() { some(@volcano) } else { none }

  if @is_over() { @volcano } else { none }
}

fn Game.hold_council(edit self) {
  proved require @date.turn is :council
  claim @chronicle.get((old @chronicle).size) is some(entry) and is_true_record(old self, entry)
  claim island.only_gains_newcomers(old @island, @island)

  spent = @spending()
  @worth = @worth.renewed(spent)
  @chest += spent.chest
  @chronicle.push(Entry { year: @date.year, event: :spent(spent) })
  if @volcano.years[@date.year - 1].rumble is none {
    @chronicle.push(Entry { year: @date.year, event: :slept })
    @end_year()
  } else {
    @date.turn = :week(0)
  }
}

fn Game.pass_week(edit self, index: Size) {
  proved require @date.turn == :week(index)
  claim @chronicle.get((old @chronicle).size) is some(entry) and is_true_record(old self, entry)
  claim is_week_lived(old self, index, @island)
  claim is_next_date(@volcano, old @date, @date)

  // The warnings, the pledges and the chest all stand until the rumble ends.
  claim if @date.turn is :week(_) {
    @warnings == old @warnings and @pledges == old @pledges and @chest == old @chest
  } else {
    @warnings == all_calm() and @pledges == no_pledges()
  }

  // Each village hears its own warning and pledge, and feels the shaking that the mayor was shown.
  claim before Island.warn(_, village, warning, felt, is_pledged) {
    rumble = (old self).rumble()
    warning == (old self).warning(village)
      and is_pledged == (old self).is_pledged(village)
      and felt.season == rumble.season
      and felt.shaking == rumble.weeks[index].shaking
      and felt.roads_worth == (old @worth).roads
  }

  claim before Island.cross(_, fleet, _, _) { fleet == boats.fleet((old @worth).boats) }

  // The boats wait for this week's arrivals at the quay.
  claim before Island.warn(_, _, _, _, _) { Island.sail never called }
  claim Island.sail.calls.size == 1

  shown = bulletin(@rumble(), index, @worth.instruments)
  conditions = Conditions {
    season: shown.season,
    shaking: shown.shaking,
    roads_worth: @worth.roads,
  }

  responses = warn_villages(edit @island, @warnings, @pledges, conditions)
  crossings = @island.sail(boats.fleet(@worth.boats))
  left_on_quay = @island.census().quay
  @chronicle.push(Entry {
    year: @date.year,
    event: :rumbled(WeekRecord { bulletin: shown, responses, crossings, left_on_quay }),
  })

  prove every i, was in (old @island).households {
    has_heard(was, @island.households[i], @warnings)
  }

  if index + 1 < @rumble().weeks.size {
    @date.turn = :week(index + 1)
  } else {
    @end_rumble()
    prove is_week_lived(old self, index, @island)
    @end_year()
  }
}

fn warn_villages(
  edit people: Island,
  warnings: Warnings,
  pledges: Pledges,
  conditions: Conditions,
) -> List<Response> {
  claim has_each_decision(result, warnings, pledges)
  claim island.people_in(people.households, :quay)
    == island.people_in((old people).households, :quay) + chronicle.departures_in(result)
  claim island.people_in(people.households, :mainland)
    == island.people_in((old people).households, :mainland)
  claim island.people_in(people.households, :emigrated)
    == island.people_in((old people).households, :emigrated)
  claim people.households.size == (old people).households.size
  claim every i, was in (old people).households { has_heard(was, people.households[i], warnings) }

  var responses = List<Response>()
  for at, village in Village.all {
    invariant people.households.size == (old people).households.size
    invariant every i, was in (old people).households {
      now = people.households[i]
      if Int(was.family.village) < at { has_heard(was, now, warnings) } else { now == was }
    }

    warning = warnings[Int(village)]
    is_pledged = pledges[Int(village)]
    departure = people.warn(village, warning, conditions, is_pledged)
    still_home = people.census_of(village).home
    responses.push(Response { village, warning, is_pledged, departure, still_home })
  }

  responses
}

// Nobody on the island learns how close a stalled rumble came.
fn visible_part(ending: Ending) -> Eruption? {
  match ending {
    :stalled(_) => none
    :erupted(eruption) => eruption
  }
}

fn Game.end_rumble(edit self) {
  proved require @date.turn is :week(_)
  claim before Island.cross(_, fleet, _, _) { fleet == boats.fleet((old @worth).boats) }

  // People suffer and judge the eruption that there really was, and a near miss is none.
  claim before Island.suffer(_, blast, _) { is_true_ending(old @volcano, (old @date).year, blast) }
  claim before Island.look_back(_, year, seen) {
    year == (old @date).year and is_true_ending(old @volcano, year, seen)
  }

  // Nobody is brought home into the eruption, or before they've judged the mayor.
  claim before Island.suffer(people, _, _) { people == old @island }
  claim before Island.look_back(_, _, _) {
    Island.cross never called and Island.stand_down never called
  }

  // Debts are settled once, from the real chest, after the deaths and before anyone judges.
  claim Island.pay_relief.calls.size == 1
  claim before Island.pay_relief(_, chest) { chest == old @chest }
  claim last Island.pay_relief returned payout and @chest == payout.left
  claim before Island.suffer(_, _, _) { Island.pay_relief never called }
  claim before Island.look_back(_, _, _) { Island.pay_relief returned _ }

  claim Island.suffer.calls.size == if (old self).rumble().ending is :erupted(_) { 1 } else { 0 }
  claim @island.is_everyone_home()
  claim @island.households.size == (old @island).households.size
  claim every i, was in (old @island).households {
    has_judged(
      was,
      @island.households[i],
      was.alarm.highest is :evacuate,
      (old self).rumble().ending,
    )
  }

  eruption = visible_part(@rumble().ending)
  var luck = random.stream(@seed, luck_streams + @date.year)
  losses = if eruption is some(blast) { @island.suffer(blast, edit luck) } else { List<Loss>() }
  relief = @island.pay_relief(@chest)
  @chest = relief.left
  @island.look_back(@date.year, eruption)
  emigrants = @island.stand_down()
  crossings_home = @island.bring_home(boats.fleet(@worth.boats))
  opinions = Village.all.filter_map(village => opinion_in(@island, village, @date.year))
  @chronicle.push(Entry {
    year: @date.year,
    event: :ended(Outcome { eruption, losses, relief, emigrants, crossings_home, opinions }),
  })

  @warnings = all_calm()
  @pledges = no_pledges()
}

fn opinion_in(island: Island, village: Village, year: Int) -> Opinion? {
  Opinion {
    village,
    experience: try island.mood_in(village),
    trust: try island.trust_in(village),
    was_cheated: island.households_of(village).any(household => household.went_unpaid_in(year)),
  }
}

fn Game.end_year(edit self) {
  proved require @island.is_everyone_home()
  claim island.only_gains_newcomers(old @island, @island)
  claim before Island.cross(_, fleet, _, _) { fleet == boats.fleet((old @worth).boats) }

  if @date.year == term_years {
    @date.turn = :over
    return
  }

  @date = Date { year: @date.year + 1, turn: :council }
  settlers = families.settlers(@seed, @date.year)
  @island.welcome(settlers, boats.fleet(@worth.boats))
  @chronicle.push(Entry { year: @date.year, event: :settled(settlers) })
}
