// The term of office, one decision at a time. Only this module holds the volcano.
// This file has the state and what the mayor can set and see, and turn.stet takes the turns.
part turn, turn_specs, two_mountains

import random
import ./boats
import ./budget { Worth, Shares, Spending }
import ./chronicle { Bulletin, Entry, Opinion, Outcome, Response, WeekRecord }
import ./families
import ./household { Household, Notice, Warning, no_word }
import ./instruments
import ./island { Conditions, Island, Loss }
import ./villages { Village }
import ./volcano { Ending, Eruption, Rumble, Volcano, term_years }

// The volcano and the families draw from lower streams.
const luck_streams = 200

// What the mayor is deciding. Each year has a council, and then the weeks of its rumble, if any.
pub type Turn = council | week(Size) | over
pub type YearNumber = Int where 1 <= it <= term_years
pub data Date { year: YearNumber, turn: Turn }

// Each village's notice, in the order of `Village.all`.
type Notices = List<Notice> where it.size == Village.all.size

pub type Game {
  pub readonly seed: u64,
  volcano: Volcano,
  pub readonly date: Date,
  pub readonly island: Island,
  pub readonly worth: Worth,
  pub readonly chest: Size,
  pub readonly shares: Shares,
  notices: Notices,
  // The verdict reports on relief after any pledge. The chronicle can't tell it that, since it
  // lacks a pledge that was withdrawn before its week passed.
  pub readonly has_ever_pledged: Bool = false,
  pub readonly chronicle: List<Entry>,
}
  // Nothing that the mayor does changes the volcano.
  claim every method { @volcano == old @volcano and @seed == old @seed }

  // Nothing happens to the islanders, and nothing is recorded, until a turn is taken.
  claim every method except [advance, hold_council, pass_week, end_rumble, end_year] {
    @island == old @island and @chronicle == old @chronicle and @date.year == (old @date).year
  }

  // Only a council changes what the works are worth, and only the mayor changes the shares.
  claim every method except [advance, hold_council] { @worth == old @worth }
  claim every method except [set_shares] { @shares == old @shares }

  // The chest holds every crown that was put in it, less the relief that has been paid.
  claim @chest == chronicle.saved_in(@chronicle) - chronicle.paid_in(@chronicle)

  // Only a year with a rumble has weeks.
  claim if @date.turn is :week(index) {
    @volcano.years[@date.year - 1].rumble is some(rumble) and index < rumble.weeks.size
  }

  // Nobody is left on the quay or the mainland between rumbles.
  claim if @date.turn is :council { @island.is_everyone_home() }

  // No relief is due to anyone at home, so no debt carries over to the next council.
  claim every household in @island.households {
    household.place is not :home or household.alarm.relief is :not_due
  }

  // The chronicle's boats account for everyone who has left the island and not come back.
  claim chronicle.taken_off_in(@chronicle)
    == island.people_in(@island.households, :mainland)
      + island.people_in(@island.households, :emigrated)

  // The chronicle records every arrival, death and emigration, and invents none.
  claim chronicle.arrivals_in(@chronicle) == @island.enrolled
  claim chronicle.deaths_in(@chronicle) == island.people_in(@island.households, :dead)
  claim chronicle.emigrants_in(@chronicle) == island.people_in(@island.households, :emigrated)

  // What's written in the chronicle stays written.
  claim every method {
    (old @chronicle).size <= @chronicle.size
      and every i, entry in old @chronicle { @chronicle[i] == entry }
  }

  // Every rumble ends as the volcano had it.
  claim every entry in @chronicle {
    if entry.event is :ended(outcome) { is_true_ending(@volcano, entry.year, outcome.eruption) }
  }

spec fn is_true_ending(volcano: Volcano, year: Int, seen: Eruption?) -> Bool {
  1 <= year <= term_years
    and volcano.years[year - 1].rumble is some(rumble)
    and match rumble.ending {
      :stalled(_) => seen is none
      :erupted(eruption) => seen == eruption
    }
}

pub fn Game.new(seed: u64) -> Game {
  claim result.volcano == Volcano(seed)

  founders = families.founders(seed)
  Game {
    seed,
    volcano: Volcano(seed),
    date: Date { year: 1, turn: :council },
    island: Island(founders),
    worth: Worth { instruments: 200, roads: 200, boats: 200 },
    chest: 0,
    shares: Shares { instruments: 1, roads: 1, boats: 1 },
    notices: no_notices(),
    chronicle: [Entry { year: 1, event: :founded(founders) }],
  }
}

fn no_notices() -> Notices { List.filled(Village.all.size, no_word) }

pub fn Game.is_over(self) -> Bool { @date.turn is :over }
pub fn Game.notice(self, village: Village) -> Notice { @notices[Int(village)] }
pub fn Game.set_shares(edit self, shares: Shares) { @shares = shares }

pub fn Game.set_warning(edit self, village: Village, warning: Warning) {
  require @date.turn is :week(_)
  claim every other: Village {
    was = (old self).notice(other)
    @notice(other) == if other == village { Notice { ..was, warning } } else { was }
  }

  @notices[Int(village)].warning = warning
}

pub fn Game.set_pledge(edit self, village: Village, is_pledged: Bool) {
  require @date.turn is :week(_)
  claim every other: Village {
    was = (old self).notice(other)
    @notice(other) == if other == village { Notice { ..was, is_pledged } } else { was }
  }

  @notices[Int(village)].is_pledged = is_pledged
  if is_pledged { @has_ever_pledged = true }
}

// What this year's council will spend, if the shares stay as they are.
pub fn Game.spending(self) -> Spending { @shares.divide(@island.taxes(@date.year)) }

fn Game.rumble(self) -> read Rumble {
  @volcano.years[@date.year - 1].rumble else panic("only a year with a rumble has weeks")
}

// What would be owed in all, if everyone who's at home under a pledge set out.
pub fn Game.owed_if_all_left(self) -> Size {
  require @date.turn is :week(_)

  season = @rumble().season
  @island.owed() + @island.households.sum(household => {
    village = household.family.village
    if household.place is not :home or not @notice(village).is_pledged { return 0 }
    household.family.relief_for_leaving(village.harvest == season)
  })
}

// The bulletins of this year's rumble so far, with the current week's last.
pub fn Game.bulletins(self) -> List<Bulletin> {
  // Each reading is a measurement of that week's magma, with the instruments that were paid for.
  claim result.size == if @date.turn is :week(index) { index + 1 } else { 0 }
  claim every index, shown in result {
    shown.reading == instruments.measure(@rumble().weeks[index], @worth.instruments)
  }

  // All else that it tells is what anyone could feel.
  claim every index, shown in result {
    shown.week == index + 1
      and shown.season == @rumble().season
      and shown.shaking == @rumble().weeks[index].shaking
  }

  :week(now) = @date.turn else return []
  List.filled_by(now + 1, index => bulletin(@rumble(), index, @worth.instruments))
}

fn bulletin(rumble: Rumble, index: Int, instruments_worth: Size) -> Bulletin {
  week = rumble.weeks[index]
  Bulletin {
    season: rumble.season,
    week: index + 1,
    shaking: week.shaking,
    reading: instruments.measure(week, instruments_worth),
  }
}

pub fn Game.resign(edit self) { @date.turn = :over }

// The volcano's whole history, which is only told once the term is over.
pub fn Game.revelation(self) -> Volcano? {
  claim result == if @is_over() { some(@volcano) } else { none }

  if @is_over() { @volcano } else { none }
}
