const spring = Conditions { season: :spring, shaking: :faint, roads_worth: 1000 }

fn family(village: Village, members: household.Members, roots: villages.Percent = 30) -> Family {
  Family { name: "Silva", village, members, roots, stake: 50 }
}

test "a warning moves its own village, and no other" {
  var island = Island([family(:ashgrove, 4), family(:dunmere, 3), family(:ashgrove, 2, roots: 90)])
  expect island.warn(:ashgrove, :evacuate, spring) == Departure { left: 4, stuck: 0 }
  expect island.census() == Census { home: 5, quay: 4 }
  expect island.census_of(:dunmere) == Census { home: 3 }
}

test "only the village that's at its harvest is held back" {
  var island = Island([family(:ashgrove, 4), family(:cinderfold, 3)])
  expect island.warn(:ashgrove, :evacuate, spring).left == 4
  expect island.warn(:cinderfold, :evacuate, spring).left == 0
}

test "a road carries only so many in a week" {
  var island = Island(List.filled(5, family(:dunmere, 4)))
  bad_roads = Conditions { ..spring, roads_worth: 0 }
  expect island.warn(:dunmere, :evacuate, bad_roads) == Departure { left: 12, stuck: 8 }
  expect island.warn(:dunmere, :evacuate, bad_roads) == Departure { left: 8, stuck: 0 }
}

test "a household follows its neighbors a week later, with no new warning" {
  var island = Island([family(:dunmere, 7, roots: 0), family(:dunmere, 1, roots: 25)])
  shaken = Conditions { ..spring, shaking: :strong }
  expect island.warn(:dunmere, :calm, shaken).left == 7
  expect island.warn(:dunmere, :calm, shaken).left == 1
}

test "those with no seat wait on the quay for next week's boats" {
  var island = Island([family(:eelhaven, 7), family(:eelhaven, 6), family(:eelhaven, 3)])
  fleet = [Boat { name: "Petrel", capacity: 10 }]
  _ = island.warn(:eelhaven, :evacuate, spring)
  expect island.sail(fleet).map(trip => trip.passengers) == [10]
  expect island.census() == Census { quay: 6, mainland: 10 }
  expect island.sail(fleet).map(trip => trip.passengers) == [6]
  expect island.census() == Census { mainland: 16 }
}
