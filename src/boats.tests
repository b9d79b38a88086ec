test "the ferry is free, and each other boat has a price" {
  expect fleet(each(0, 99)).map(boat => boat.name) == ["Patience"]
  expect fleet(100).map(boat => boat.name) == ["Patience", "Petrel"]
  expect seats(fleet(1000)) == 210
}

test "no two boats share a name" {
  names = fleet(4000).map(boat => boat.name)
  expect Set.of(names).size == names.size
}

test "a party sails together or not at all" {
  var crossings = empty_crossings(fleet(100))
  expect board(edit crossings, 47) and board(edit crossings, 15)
  expect not board(edit crossings, 4)
  expect board(edit crossings, 3) and board(edit crossings, 3)
  expect not board(edit crossings, 1)
  expect crossings.map(trip => trip.passengers) == [50, 18]
}

test "however many boats are bought, each is a small one" {
  expect fleet(4000)[1..].all(boat => 12 <= boat.capacity <= 20)
}
