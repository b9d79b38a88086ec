import ./household { no_word }
import ./playing { with_pledge, without_pledge }

const order = without_pledge(:evacuate)
const spring = Conditions { season: :spring, shaking: :faint, roads_worth: 1000 }

fn family(village: Village, members: household.Members, roots: villages.Percent = 30) -> Family {
  Family { name: "Silva", village, members, roots, stake: 50 }
}

test "a warning moves its own village, and no other" {
  var island = Island([family(:ashgrove, 4), family(:dunmere, 3), family(:ashgrove, 2, roots: 90)])
  expect island.face_week(:ashgrove, order, spring) == Departure { departed: 4, stuck: 0 }
  expect island.census() == Census { home: 5, quay: 4 }
  expect island.census_of(:dunmere) == Census { home: 3 }
}

test "only the village that's at its harvest is held back" {
  var island = Island([family(:ashgrove, 4), family(:cinderfold, 3)])
  expect island.face_week(:ashgrove, order, spring).departed == 4
  expect island.face_week(:cinderfold, order, spring).departed == 0
}

test "a road carries only so many in a week" {
  var island = Island(List.filled(5, family(:dunmere, 4)))
  bad_roads = Conditions { ..spring, roads_worth: 0 }
  expect island.face_week(:dunmere, order, bad_roads) == Departure { departed: 12, stuck: 8 }
  expect island.face_week(:dunmere, order, bad_roads) == Departure { departed: 8, stuck: 0 }
}

test "a household follows its neighbors a week later, with no new warning" {
  var island = Island([family(:dunmere, 7, roots: 0), family(:dunmere, 1, roots: 25)])
  shaken = Conditions { ..spring, shaking: :strong }
  expect island.face_week(:dunmere, no_word, shaken).departed == 7
  expect island.face_week(:dunmere, no_word, shaken).departed == 1
}

test "those with no seat wait on the quay for next week's boats" {
  var island = Island([family(:eelhaven, 7), family(:eelhaven, 6), family(:eelhaven, 3)])
  fleet = [Boat { name: "Petrel", capacity: 10 }]
  _ = island.face_week(:eelhaven, order, spring)
  expect island.sail(fleet).map(trip => trip.passengers) == [10]
  expect island.census() == Census { quay: 6, mainland: 10 }
  expect island.sail(fleet).map(trip => trip.passengers) == [6]
  expect island.census() == Census { mainland: 16 }
}

const northern = Eruption { force: :large, bearing: 0 }

// Ashgrove has 100 people at home, Eelhaven 100 on the quay and 50 on the mainland, and Dunmere
// 100 at home.
fn half_evacuated() -> Island {
  var island = Island(
    List.filled(100, family(:ashgrove, 1))
      + List.filled(150, family(:eelhaven, 1))
      + List.filled(100, family(:dunmere, 1))
  )
  _ = island.face_week(:eelhaven, order, Conditions { ..spring, roads_worth: 2000 })
  _ = island.sail(boats.fleet(0))
  island
}

test "an eruption kills on its own flank and on the quay, and nowhere else" {
  var island = half_evacuated(), luck = random.new(1)
  losses = island.suffer(northern, edit luck)
  expect 80 <= island.census_of(:ashgrove).dead <= 97
  expect 15 <= island.census_of(:eelhaven).dead <= 35
  expect island.census_of(:dunmere).dead == 0 and island.census().mainland == 50
  expect losses.all(loss => loss.was_on_quay == (loss.family.village is :eelhaven))
}

test "each village judges the mayor by its own warning and its own fate" {
  var island = half_evacuated()
  island.look_back(3, northern)
  expect island.households_of(:ashgrove).all(it => it.memories[0].experience is :unwarned)
  expect island.households_of(:dunmere).all(it => it.memories[0].experience is :left_in_peace)
  expect island.households_of(:eelhaven).all(it => {
    it.memories[0].experience == if it.place is :quay { :stranded } else { :spared }
  })
}

test "everyone comes home after a false alarm, in as many crossings as it takes" {
  var island = half_evacuated()
  island.look_back(1, none)
  expect island.stand_down().is_empty()
  crossings = island.bring_home([Boat { name: "Petrel", capacity: 18 }])
  expect crossings.map(trip => trip.passengers) == [18, 18, 14]
  expect island.census() == Census { home: 350 }
}

test "those who've had enough stay on the mainland, and settlers start afresh" {
  var island = Island([family(:dunmere, 4, roots: 0), family(:dunmere, 2, roots: 30)])
  for year in 1..=3 {
    _ = island.face_week(:dunmere, order, spring)
    _ = island.sail(boats.fleet(0))
    island.look_back(year, none)
    expect island.stand_down().map(emigrant => emigrant.members) == if year == 3 { [4] } else { [] }
    _ = island.bring_home(boats.fleet(0))
  }

  island.welcome([family(:dunmere, 5)], boats.fleet(0))
  expect island.census() == Census { home: 7, emigrated: 4 }
  expect island.households.map(household => household.trust) == [34, 34, 70]
}

test "a needless flight halves a household's taxes, for one year" {
  var island = Island([family(:dunmere, 4), family(:ashgrove, 6)])
  expect island.taxes(1) == 10
  _ = island.face_week(:dunmere, order, spring)
  island.look_back(1, none)
  expect (island.taxes(2), island.taxes(3)) == (8, 10)
}

test "a household that sat out an eruption on the far side pays its full tax" {
  var island = Island([family(:dunmere, 4, roots: 85)])
  expect island.face_week(:dunmere, order, spring) == Departure { departed: 0, stuck: 0 }
  island.look_back(1, northern)
  expect island.taxes(2) == 4
}

test "an eruption takes no notice of what anyone thinks of the mayor" (seed: u64) {
  var fresh = Island(List.filled(100, family(:ashgrove, 1))), devoted = copy fresh
  for year in 1..=10 { devoted.look_back(year, none) }
  expect devoted.trust_in(:ashgrove) == 100
  var luck = random.new(seed), same_luck = random.new(seed)
  expect devoted.suffer(northern, edit luck) == fresh.suffer(northern, edit same_luck)
}

// Ashgrove households of these sizes, who have all gone to the quay under a pledge.
fn owing(sizes: [household.Members]) -> Island {
  var island = Island(sizes.map(members => family(:ashgrove, members)))
  _ = island.face_week(:ashgrove, with_pledge(:evacuate), spring)
  island
}

test "debts are paid whole, in the register's order, passing over any that's too large" {
  var island = owing([4, 5, 2, 1])
  expect island.pay_relief(6) == Payout {
    paid: Debts { households: 2, crowns: 6 },
    unpaid: Debts { households: 2, crowns: 6 },
    in_chest: 0,
  }

  expect island.households.map(it => it.alarm.relief) == [:paid, :owed, :paid, :owed]
}

test "a debt to the dead lapses, and doesn't come back in a later rumble" {
  var island = owing(List.filled(40, 1)), luck = random.new(1)
  living = 40 - island.suffer(northern, edit luck).size
  expect 0 < living < 40
  expect island.pay_relief(100)
    == Payout { paid: Debts { households: living, crowns: living }, in_chest: 100 - living }
  island.look_back(1, northern)
  expect island.pay_relief(100) == Payout { in_chest: 100 }
}

test "an unpaid debt doesn't carry over" {
  var island = owing([4])
  expect island.pay_relief(3).in_chest == 3
  island.look_back(1, none)
  expect island.pay_relief(100) == Payout { in_chest: 100 }
}
