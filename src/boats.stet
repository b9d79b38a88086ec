// The fleet, and the seats in it.

pub const ferry_capacity = 50
pub const boat_price = 100

pub data Boat { name: Text, capacity: Size }

const fishing_boats: List<Boat> = [
  Boat { name: "Petrel", capacity: 18 },
  Boat { name: "Second Thought", capacity: 14 },
  Boat { name: "Gannet", capacity: 20 },
  Boat { name: "Widow's Luck", capacity: 12 },
  Boat { name: "Shearwater", capacity: 18 },
  Boat { name: "Better Late", capacity: 14 },
  Boat { name: "Cormorant", capacity: 20 },
  Boat { name: "Little Ember", capacity: 12 },
]

// The boats that this many crowns keep afloat. The old ferry costs nothing, and is always there.
pub fn fleet(worth: Size) -> List<Boat> {
  claim result.size == 1 + worth / boat_price

  var boats: List<Boat> = [Boat { name: "Patience", capacity: ferry_capacity }]
  for index in 0..worth / boat_price {
    model = fishing_boats[index % fishing_boats.size]
    generation = 1 + index / fishing_boats.size
    name = if generation == 1 { model.name } else { "{model.name} {generation}" }
    boats.push(Boat { name, capacity: model.capacity })
  }

  boats
}

pub fn seats(boats: [Boat]) -> Int { boats.sum(boat => boat.capacity) }

// One boat's trip between the island and the mainland.
pub type Crossing { pub readonly boat: Boat, pub readonly passengers: Size }
  // No boat carries more than its capacity.
  claim @passengers <= @boat.capacity

pub fn passengers(crossings: [Crossing]) -> Int { crossings.sum(trip => trip.passengers) }

// The claims count for themselves, and not by `passengers`.
pub spec fn aboard(crossings: [Crossing]) -> Int { crossings.sum(crossing => crossing.passengers) }

pub fn empty_crossings(boats: [Boat]) -> List<Crossing> {
  claim aboard(result) == 0
  claim result.size == boats.size
  claim every i in 0..boats.size { result[i].boat == boats[i] }

  boats.map(boat => Crossing { boat, passengers: 0 })
}

// Seats a party together in the first boat with room. Returns false if there's none.
pub fn board(edit crossings: List<Crossing>, party: Size) -> Bool {
  claim result == any trip in old crossings { trip.passengers + party <= trip.boat.capacity }
  claim aboard(crossings) == aboard(old crossings) + if result { party } else { 0 }
  claim crossings.size == (old crossings).size
  claim every i in 0..crossings.size { crossings[i].passengers >= (old crossings)[i].passengers }
  claim every i in 0..crossings.size { crossings[i].boat == (old crossings)[i].boat }

  at = crossings.find_where(trip => party <= trip.boat.capacity - trip.passengers) else return false
  crossings[at].passengers += party
  true
}
