// The register of everyone who has ever belonged to the island, and their comings and goings.
import random
import ./boats { Boat, Crossing }
import ./household {
  Aftermath, Alarm, Experience, Family, Household, Notice, Outlook, Place, largest_household, ruin,
}
import ./villages { Village }
import ./volcano { Eruption, Season, Shaking }

// The dead and the emigrated stay in the register. `enrolled` counts people as they're added.
pub type Island { pub readonly households: List<Household>, pub readonly enrolled: Size }
  claim @enrolled == @households.sum(household => household.family.members)
  claim every method { keeps_everyone(old @households, @households) }

  // Nobody crosses the water except in a boat.
  claim every method except [cross, sail, bring_home, welcome] {
    every i, before in old @households { is_overseas(@households[i]) == is_overseas(before) }
  }

  claim every method except [cross, sail, bring_home, welcome, stand_down] {
    people_in(@households, :mainland) == people_in(old @households, :mainland)
  }

  // There's one way to die, one way to emigrate and one way to arrive.
  claim every method except [suffer] {
    people_in(@households, :dead) == people_in(old @households, :dead)
  }

  claim every method except [stand_down] {
    people_in(@households, :emigrated) == people_in(old @households, :emigrated)
  }

  claim every method except [welcome] {
    @enrolled == old @enrolled and @households.size == (old @households).size
  }

  // Only the end of a rumble changes what anyone thinks of the mayor.
  claim every method except [look_back] {
    every i, before in old @households {
      @households[i].memories == before.memories and @households[i].trust == before.trust
    }
  }

  // Only a week at home, or being paid, adds to what a household has been through.
  claim every method except [face_week, pay_relief, look_back] {
    every i, before in old @households { @households[i].alarm == before.alarm }
  }

  // Until the rumble ends, nobody forgets an order or a full road.
  claim every method except [look_back] {
    every i, before in old @households {
      (before.alarm.highest is not :evacuate or @households[i].alarm.highest is :evacuate)
        and (not before.alarm.has_queued or @households[i].alarm.has_queued)
    }
  }

spec fn is_overseas(household: Household) -> Bool { household.place is :mainland | :emigrated }

// Nobody vanishes or is swapped for someone else, and nothing more happens to those who are gone.
spec fn keeps_everyone(before: [Household], after: [Household]) -> Bool {
  before.size <= after.size and every i in 0..before.size {
    after[i].family == before[i].family and (before[i].is_resident() or after[i] == before[i])
  }
}

pub fn Island.new(founders: [Family]) -> Island {
  households = founders.map(family => Household(family, :home))
  Island { households, enrolled: households.sum(household => household.family.members) }
}

pub spec fn people_in(households: [Household], place: Place) -> Int {
  households.sum(household => if household.place == place { household.family.members } else { 0 })
}

pub spec fn Island.is_everyone_home(self) -> Bool {
  people_in(@households, :quay) == 0 and people_in(@households, :mainland) == 0
}

// How many people are in each place.
pub data Census {
  home: Size = 0,
  quay: Size = 0,
  mainland: Size = 0,
  emigrated: Size = 0,
  dead: Size = 0,
}

pub fn Census.total(self) -> Int { @home + @quay + @mainland + @emigrated + @dead }

pub fn Island.census(self) -> Census {
  // Every islander is accounted for, in just one place.
  claim result.total() == @enrolled
  claim is_census_of(result, @households)

  count_heads(@households)
}

pub fn Island.census_of(self, village: Village) -> Census { count_heads(@households_of(village)) }

pub fn Island.households_of(self, village: Village) -> List<Household> {
  @households.filter(household => household.family.village == village)
}

pub fn Island.residents_of(self, village: Village) -> List<Household> {
  @households_of(village).filter(household => household.is_resident())
}

// What most of the village's households made of the last rumble, if any lived through it.
pub fn Island.mood_in(self, village: Village) -> Experience? {
  latest = @residents_of(village).filter_map(resident => resident.memories.last()?.experience)
  latest.max_by(experience => latest.count(other => other == experience))
}

// The average trust of the village's households, or none if it has been emptied.
pub fn Island.trust_in(self, village: Village) -> Int? {
  residents = @residents_of(village)
  if residents.is_empty() { none } else { residents.sum(it => it.trust) / residents.size }
}

spec fn is_census_of(census: Census, households: [Household]) -> Bool {
  census.home == people_in(households, :home)
    and census.quay == people_in(households, :quay)
    and census.mainland == people_in(households, :mainland)
    and census.emigrated == people_in(households, :emigrated)
    and census.dead == people_in(households, :dead)
}

fn count_heads(households: [Household]) -> Census {
  claim result.total() == households.sum(household => household.family.members)
  claim is_census_of(result, households)

  var census = Census {}
  for household in households {
    members = household.family.members
    match household.place {
      :home => census.home += members
      :quay => census.quay += members
      :mainland => census.mainland += members
      :emigrated => census.emigrated += members
      :dead => census.dead += members
    }
  }

  census
}

// A crown a head, less for those whom last year's rumble cost their work, their harvest or their
// home.
pub fn Island.taxes(self, year: Int) -> Size {
  // Nobody pays more than a crown, and the dead and the emigrated pay nothing.
  claim result <= @enrolled - people_in(@households, :dead) - people_in(@households, :emigrated)

  residents = @households.filter(household => household.is_resident())
  residents.sum(resident => resident.family.members * (ruin - resident.hardship_in(year - 1)))
    / ruin
}

// One village's week: how many people reached the quay, and how many found the road full.
pub data Departure { departed: Size, stuck: Size }

pub data Conditions { season: Season, shaking: Shaking, roads_worth: Size }

// Lets each household that's at home in the village decide whether to go, warned or not.
pub fn Island.face_week(
  edit self,
  village: Village,
  notice: Notice,
  conditions: Conditions,
) -> Departure {
  claim result.departed <= village.road_capacity(conditions.roads_worth)
  claim people_in(@households, :quay) == people_in(old @households, :quay) + result.departed

  // Those who go are moved only by the shaking and their own village's warning, pledge and
  // neighbors.
  spec seen = Outlook {
    notice,
    shaking: conditions.shaking,
    neighbors_gone: percent_gone((old self).census_of(village)),
    is_harvest: conditions.season == village.harvest,
  }

  // Only those who are there hear the notice.
  claim every i, before in old @households {
    if before.family.village == village and before.place is :home {
      has_faced(before, @households[i], seen)
    } else {
      @households[i] == before
    }
  }

  // Everyone goes by who had left when the week began, so the register's order sways nobody.
  outlook = Outlook {
    notice,
    shaking: conditions.shaking,
    neighbors_gone: percent_gone(@census_of(village)),
    is_harvest: conditions.season == village.harvest,
  }

  capacity = village.road_capacity(conditions.roads_worth)
  var departed = 0, stuck = 0
  for edit household in @households {
    if household.family.village != village or household.place is not :home { continue }
    household.face_week(outlook, capacity - departed)
    if household.place is :quay { departed += household.family.members }
    if household.alarm.is_stuck { stuck += household.family.members }
  }

  Departure { departed, stuck }
}

// Whether a household that began the week at home has acted on what it saw, and remembers it.
spec fn has_faced(was: Household, now: Household, seen: Outlook) -> Bool {
  now.place is :home | :quay
    and was.wants_to_leave(seen) == (now.place is :quay or now.alarm.is_stuck)
    // It's owed relief just if it set out under a pledge.
    and now.alarm.relief
      == (if seen.notice.is_pledged and now.place is :quay { :owed } else { :not_due })
    // It remembers an order and a full road, and imagines neither.
    and (now.alarm.highest is :evacuate)
      == (seen.notice.warning is :evacuate or was.alarm.highest is :evacuate)
    and now.alarm.has_queued == (was.alarm.has_queued or now.alarm.is_stuck)
}

fn percent_gone(census: Census) -> villages.Percent {
  gone = census.quay + census.mainland
  if gone == 0 { 0 } else { 100 * gone / (gone + census.home) }
}

// Each boat makes one crossing from the quay, with as many households as fit.
pub fn Island.sail(edit self, fleet: [Boat]) -> List<Crossing> {
  claim people_in(@households, :quay) == people_in(old @households, :quay) - boats.aboard(result)
  claim people_in(@households, :mainland)
    == people_in(old @households, :mainland) + boats.aboard(result)
  claim result.size == fleet.size and every i in 0..fleet.size { result[i].boat == fleet[i] }
  claim leaves_no_room(@households, :quay, result)

  @cross(fleet, :quay, :mainland)
}

// No household is left on the shore while a boat has room for it.
spec fn leaves_no_room(households: [Household], shore: Place, crossings: [Crossing]) -> Bool {
  every waiting in households {
    waiting.place != shore or every trip in crossings {
      trip.passengers + waiting.family.members > trip.boat.capacity
    }
  }
}

fn Island.cross(edit self, fleet: [Boat], from: Place, to: Place) -> List<Crossing> {
  proved require (from is :quay and to is :mainland) or (from is :mainland and to is :home)

  // Those who leave one shore, those in the boats and those who land are the same in number.
  claim people_in(@households, from) == people_in(old @households, from) - boats.aboard(result)
  claim people_in(@households, to) == people_in(old @households, to) + boats.aboard(result)
  claim from is :quay or people_in(@households, :quay) == people_in(old @households, :quay)
  claim every i, before in old @households {
    @households[i] == before or (before.place == from and @households[i].place == to)
  }

  claim leaves_no_room(@households, from, result)
  claim result.size == fleet.size
  claim every i in 0..fleet.size { result[i].boat == fleet[i] }

  var crossings = boats.empty_crossings(fleet)
  for edit household in @households {
    if household.place == from and boats.board(edit crossings, household.family.members) {
      household.move_to(to)
    }
  }

  crossings
}

pub spec fn heads(families: [Family]) -> Int { families.sum(family => family.members) }

// A household that an eruption killed, and where it was caught.
pub data Loss { family: Family, was_on_quay: Bool }

pub fn Island.suffer(edit self, eruption: Eruption, edit luck: random.Rng) -> List<Loss> {
  claim people_in(@households, :dead)
    == people_in(old @households, :dead) + result.sum(loss => loss.family.members)

  // It spares those who got away, and those in a place that it didn't strike.
  claim every i, before in old @households {
    if before.place is :mainland
        or (before.place is :quay and villages.quay_danger(eruption) == 0)
        or (before.place is :home and not before.family.village.is_struck_by(eruption)) {
      @households[i] == before
    }
  }

  var losses = List<Loss>()
  for edit household in @households {
    // Everyone rolls, so that one household's luck doesn't depend on where the others are.
    roll = luck.below(100)
    is_killed = match household.place {
      :home => roll < household.family.village.danger(eruption)
      :quay => roll < villages.quay_danger(eruption)
      :mainland | :emigrated | :dead => false
    }

    if is_killed {
      losses.push(Loss { family: household.family, was_on_quay: household.place is :quay })
      household.move_to(:dead)
    }
  }

  losses
}

pub fn Island.owed(self) -> Size { @households.sum(household => household.owed()) }

pub data Debts { households: Size = 0, crowns: Size = 0 }

fn Debts.add(edit self, crowns: Size) {
  @households += 1
  @crowns += crowns
}

// How one rumble's debts were settled, and what was then left in the chest.
pub data Payout { paid: Debts = Debts {}, unpaid: Debts = Debts {}, in_chest: Size }

pub fn Payout.was_anyone_owed(self) -> Bool { @paid.households + @unpaid.households > 0 }

// Goes down the register, and pays each debt in full if what's left in the chest covers it.
pub fn Island.pay_relief(edit self, chest: Size) -> Payout {
  // Every crown that leaves the chest cancels a crown of debt, and the rest of the debt is unpaid.
  claim result.in_chest + result.paid.crowns == chest
  claim result.paid.crowns == (old self).owed() - @owed()
  claim result.unpaid.crowns == @owed()

  // Only a living household that was owed is paid, and nothing else about it changes.
  claim every i, before in old @households {
    now = @households[i]
    now == before
      or (before.is_resident()
        and before.alarm.relief is :owed
        and now.place == before.place
        and now.alarm == Alarm { ..before.alarm, relief: :paid })
  }

  // Nobody goes without while the chest could still pay them.
  claim every household in @households {
    household.owed() == 0 or household.owed() > result.in_chest
  }

  var payout = Payout { in_chest: chest }
  for at, edit household in @households {
    invariant payout.unpaid.crowns == @households[..at].sum(it => it.owed())

    debt = household.owed()
    if debt == 0 { continue }
    if debt <= payout.in_chest {
      household.receive_relief()
      payout.in_chest -= debt
      payout.paid.add(debt)
    } else {
      payout.unpaid.add(debt)
    }
  }

  payout
}

// Has each resident judge the mayor on the rumble that has just ended.
pub fn Island.look_back(edit self, year: Int, eruption: Eruption?) {
  // Each goes by what it has been through itself, and by what it can see from its own village.
  claim every i, before in old @households {
    if before.is_resident() {
      before.has_judged(@households[i], year, aftermath(before.family.village, eruption))
    }
  }

  // Paid or not, nobody is owed anything afterward.
  claim every household in @households {
    not household.is_resident() or household.alarm.relief is :not_due
  }

  // Each one that was needlessly ordered out trusts the mayor less, if it still trusts at all.
  // No proof needs this. It stays as the owner's rule, said of the real eruption.
  claim every i, before in old @households {
    if before.is_resident()
        and before.alarm.highest is :evacuate
        and not (eruption is some(blast) and before.family.village.is_struck_by(blast)) {
      @households[i].trust < before.trust or @households[i].trust == 0
    }
  }

  for edit household in @households {
    if household.is_resident() {
      household.look_back(year, aftermath(household.family.village, eruption))
    }
  }
}

fn aftermath(village: Village, eruption: Eruption?) -> Aftermath {
  // A place counts as struck just when being there could have killed.
  claim result.has_erupted == (eruption is not none)
  claim result.is_village_struck == (eruption is some(blast) and village.danger(blast) > 0)
  claim result.is_quay_struck == (eruption is some(blast) and villages.quay_danger(blast) > 0)

  Aftermath {
    has_erupted: eruption is not none,
    is_village_struck: eruption is some(blast) and village.is_struck_by(blast),
    is_quay_struck: eruption is some(blast) and villages.quay_danger(blast) > 0,
  }
}

// Ends an evacuation. Those on the quay walk home, and those on the mainland who have had enough
// stay there for good. Returns the latter.
pub fn Island.stand_down(edit self) -> List<Family> {
  claim people_in(@households, :emigrated) == people_in(old @households, :emigrated) + heads(result)
  claim people_in(@households, :mainland) == people_in(old @households, :mainland) - heads(result)
  claim people_in(@households, :quay) == 0

  // Only a household's own hardships drive it away.
  claim every i, before in old @households {
    if before.is_resident() {
      (@households[i].place is :emigrated)
        == (before.place is :mainland and before.has_had_enough())
    }
  }

  var emigrants = List<Family>()
  for edit household in @households {
    if household.place is :quay {
      household.move_to(:home)
    } else if household.place is :mainland and household.has_had_enough() {
      household.move_to(:emigrated)
      emigrants.push(household.family)
    }
  }

  emigrants
}

// The fleet goes back and forth until it has fetched everyone from the mainland.
pub fn Island.bring_home(edit self, fleet: [Boat]) -> List<Crossing> {
  // A household that fits in no boat would wait forever.
  require fleet.any(boat => boat.capacity >= largest_household)

  claim before Island.cross(_, sailing, _, _) { sailing == fleet }
  claim every i, before in old @households { before.place is :mainland or @households[i] == before }
  claim people_in(@households, :mainland) == 0
  claim boats.aboard(result) == people_in(old @households, :mainland)
  claim people_in(@households, :quay) == people_in(old @households, :quay)

  var crossings = List<Crossing>()
  while @census().mainland > 0 { crossings.append(@cross(fleet, :mainland, :home)) }
  crossings
}

pub spec fn only_gains_newcomers(before: Island, after: Island) -> Bool {
  opaque
  before.households.size <= after.households.size and every i, now in after.households {
    if i < before.households.size {
      now == before.households[i]
    } else {
      now.memories.is_empty() and now.alarm == Alarm {}
    }
  }
}

// Settlers come from the mainland by boat, and know nothing of what happened before.
pub fn Island.welcome(edit self, settlers: [Family], fleet: [Boat]) {
  claim @enrolled == old @enrolled + heads(settlers)
  claim before Island.cross(_, sailing, _, _) { sailing == fleet }
  claim if (old self).is_everyone_home() {
    @is_everyone_home() and only_gains_newcomers(old self, self)
  }

  claim every i in (old @households).size..@households.size { @households[i].memories.is_empty() }

  @households.append(settlers.map(family => Household(family, :mainland)))
  @enrolled += settlers.sum(family => family.members)
  _ = @bring_home(fleet)
}
