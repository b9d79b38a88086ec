// The register of everyone who has ever belonged to the island, and their comings and goings.
import ./boats { Boat, Crossing }
import ./household { Family, Household, Outlook, Place, Warning }
import ./villages { Village }
import ./volcano { Season, Shaking }

// The dead and the emigrated stay in the register. `enrolled` counts people as they're added.
pub type Island { pub readonly households: List<Household>, pub readonly enrolled: Size }
  claim @enrolled == @households.sum(household => household.family.members)
  claim every method { keeps_everyone(old @households, @households) }

// Nobody vanishes or is swapped for someone else, and nothing more happens to those who are gone.
spec fn keeps_everyone(before: [Household], after: [Household]) -> Bool {
  before.size <= after.size and every i in 0..before.size {
    after[i].family == before[i].family and (before[i].is_resident() or after[i] == before[i])
  }
}

pub fn Island.new(founders: [Family]) -> Island {
  households = founders.map(family => Household(family, :home))
  Island { households, enrolled: households.sum(household => household.family.members) }
}

pub spec fn people_in(households: [Household], place: Place) -> Int {
  households.sum(household => if household.place == place { household.family.members } else { 0 })
}

// How many people are in each place.
pub data Census {
  home: Size = 0,
  quay: Size = 0,
  mainland: Size = 0,
  emigrated: Size = 0,
  dead: Size = 0,
}

pub fn Census.total(self) -> Int { @home + @quay + @mainland + @emigrated + @dead }

pub fn Island.census(self) -> Census {
  // Every islander is accounted for, in just one place.
  claim result.total() == @enrolled
  claim is_census_of(result, @households)

  count_heads(@households)
}

pub fn Island.census_of(self, village: Village) -> Census { count_heads(@households_of(village)) }

pub fn Island.households_of(self, village: Village) -> List<Household> {
  @households.filter(household => household.family.village == village)
}

spec fn is_census_of(census: Census, households: [Household]) -> Bool {
  census.home == people_in(households, :home)
    and census.quay == people_in(households, :quay)
    and census.mainland == people_in(households, :mainland)
    and census.emigrated == people_in(households, :emigrated)
    and census.dead == people_in(households, :dead)
}

fn count_heads(households: [Household]) -> Census {
  claim result.total() == households.sum(household => household.family.members)
  claim is_census_of(result, households)

  var census = Census {}
  for household in households {
    members = household.family.members
    match household.place {
      :home => census.home += members
      :quay => census.quay += members
      :mainland => census.mainland += members
      :emigrated => census.emigrated += members
      :dead => census.dead += members
    }
  }

  census
}

// One village's week: how many people reached the quay, and how many found the road full.
pub data Departure { left: Size, stuck: Size }

pub data Conditions { season: Season, shaking: Shaking, roads_worth: Size }

// Lets each household that's at home in the village decide whether to go.
pub fn Island.warn(
  edit self,
  village: Village,
  warning: Warning,
  conditions: Conditions,
) -> Departure {
  claim result.left <= village.road_capacity(conditions.roads_worth)
  claim people_in(@households, :quay) == people_in(old @households, :quay) + result.left

  // Only those who are there hear the warning.
  claim every i, before in old @households {
    (before.family.village == village and before.place is :home) or @households[i] == before
  }

  // Everyone goes by who had left when the week began, so the register's order sways nobody.
  outlook = Outlook {
    warning,
    shaking: conditions.shaking,
    neighbors_gone: percent_gone(@census_of(village)),
    is_harvest: conditions.season == village.harvest,
  }

  capacity = village.road_capacity(conditions.roads_worth)
  var left = 0, stuck = 0
  for edit household in @households {
    if household.family.village != village or household.place is not :home { continue }
    household.face_week(outlook, capacity - left)
    if household.place is :quay { left += household.family.members }
    if household.alarm.is_stuck { stuck += household.family.members }
  }

  Departure { left, stuck }
}

fn percent_gone(census: Census) -> villages.Percent {
  gone = census.quay + census.mainland
  if gone == 0 { 0 } else { 100 * gone / (gone + census.home) }
}

// Each boat makes one crossing from the quay, with as many households as fit.
pub fn Island.sail(edit self, fleet: [Boat]) -> List<Crossing> { @cross(fleet, :quay, :mainland) }

fn Island.cross(edit self, fleet: [Boat], from: Place, to: Place) -> List<Crossing> {
  proved require (from is :quay and to is :mainland) or (from is :mainland and to is :home)

  // Those who leave one shore, those in the boats and those who land are the same in number.
  claim people_in(@households, from) == people_in(old @households, from) - boats.aboard(result)
  claim people_in(@households, to) == people_in(old @households, to) + boats.aboard(result)
  claim result.size == fleet.size
  claim every i in 0..fleet.size { result[i].boat == fleet[i] }

  var crossings = boats.empty_crossings(fleet)
  for edit household in @households {
    if household.place == from and boats.board(edit crossings, household.family.members) {
      household.move_to(to)
    }
  }

  crossings
}
