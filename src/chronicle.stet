// The island's own record of the term. It holds only what the islanders could know.
import ./boats { Crossing }
import ./budget { Spending }
import ./household { Experience, Family, Notice, no_word }
import ./instruments { Reading }
import ./island { Departure, Loss, Payout }
import ./villages { Village }
import ./volcano { Eruption, Season, Shaking }

// What the mayor knows about the mountain in one week of a rumble. Weeks are counted from 1.
pub data Bulletin { season: Season, week: Int, shaking: Shaking, reading: Reading }

pub data Response { village: Village, notice: Notice, departure: Departure, still_home: Size }

pub fn Response.is_unbidden(self) -> Bool { @notice == no_word }

pub data WeekRecord {
  bulletin: Bulletin,
  responses: List<Response>,
  crossings: List<Crossing>,
  still_on_quay: Size,
}

// What most of a village's households made of a rumble, and their average trust afterward. It
// was cheated if any of them went unpaid, even one that then emigrated.
pub data Opinion { village: Village, experience: Experience, trust: Int, was_cheated: Bool }

// How a rumble ended.
pub data Outcome {
  eruption: Eruption?,
  losses: List<Loss>,
  relief: Payout,
  emigrants: List<Family>,
  crossings_home: List<Crossing>,
  opinions: List<Opinion>,
}

pub type Event =
  | founded(List<Family>)
  | settled(List<Family>)
  | spent(Spending)
  | slept
  | rumbled(WeekRecord)
  | ended(Outcome)

pub data Entry { year: Int, event: Event }

pub spec fn arrivals_in(chronicle: [Entry]) -> Int {
  chronicle.sum(entry => match entry.event {
    :founded(families) | :settled(families) => island.heads(families)
    :spent(_) | :slept | :rumbled(_) | :ended(_) => 0
  })
}

pub spec fn deaths_in(chronicle: [Entry]) -> Int {
  chronicle.sum(entry => {
    if entry.event is :ended(outcome) { outcome.losses.sum(loss => loss.family.members) } else { 0 }
  })
}

pub spec fn emigrants_in(chronicle: [Entry]) -> Int {
  chronicle.sum(entry => if entry.event is :ended(outcome) {
    island.heads(outcome.emigrants)
  } else {
    0
  })
}

// How many people the boats have taken off the island, less those that they've brought home.
pub spec fn taken_off_in(chronicle: [Entry]) -> Int {
  chronicle.sum(entry => match entry.event {
    :rumbled(week) => boats.aboard(week.crossings)
    :ended(outcome) => -boats.aboard(outcome.crossings_home)
    :founded(_) | :settled(_) | :spent(_) | :slept => 0
  })
}

pub spec fn saved_in(chronicle: [Entry]) -> Int {
  chronicle.sum(entry => if entry.event is :spent(spent) { spent.chest } else { 0 })
}

pub spec fn paid_in(chronicle: [Entry]) -> Int {
  chronicle.sum(entry => if entry.event is :ended(outcome) {
    outcome.relief.paid.crowns
  } else {
    0
  })
}

pub spec fn departures_in(responses: [Response]) -> Int {
  responses.sum(response => response.departure.departed)
}
