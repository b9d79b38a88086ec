import ./boats { Boat }
import ./chronicle { Bulletin }
import ./instruments { Estimate, Reading }
import ./island { Departure }

fn family(name: Str, village: Village, members: household.Members) -> Family {
  Family { name, village, members, roots: 50, stake: 20 }
}

fn response(warning: household.Warning, left: Size, stuck: Size, still_home: Size) -> Text {
  departure = Departure { left, stuck }
  tell_response(Response { village: :dunmere, warning, is_pledged: false, departure, still_home })
}

test response {
  :calm, 0, 0, 9      => ""
  :calm, 1, 0, 9      => "Dunmere sends 1 person to the quay, with no word from you.\n"
  :evacuate, 0, 0, 9  => "Dunmere ignores your order, with 9 people still at home.\n"
  :evacuate, 0, 0, 0  => "Dunmere stands empty.\n"
  :evacuate, 20, 9, 9 => "Dunmere sends 20 people to the quay. The road is too full for 9 more.\n"
}

test "the dead are counted and named, by where they were caught" {
  losses = [
    Loss { family: family("Lima", :dunmere, 2), was_on_quay: false },
    Loss { family: family("Gallo", :dunmere, 1), was_on_quay: true },
    Loss { family: family("Rego", :ashgrove, 5), was_on_quay: false },
  ]

  expect deaths(losses) == [
    "Dead at home: 7 people, of the families Rego of Ashgrove; Lima of Dunmere.",
    "Dead on the quay: 1 person, of the families Gallo of Dunmere.",
  ]
}

test "an eruption names the villages that it strikes" {
  expect struck_by(Eruption { force: :large, bearing: 320 }) == "Ashgrove and Cinderfold"
  expect struck_by(Eruption { force: :small, bearing: 177 }) == "no village"
}

// The Petrel with 17 aboard, the Gannet with 5, and an empty ferry.
fn some_crossings() -> List<Crossing> {
  var crossings = boats.empty_crossings([
    Boat { name: "Petrel", capacity: 18 },
    Boat { name: "Gannet", capacity: 20 },
    Boat { name: "Patience", capacity: 50 },
  ])
  expect boats.board(edit crossings, 17) and boats.board(edit crossings, 5)
  crossings
}

test "a week's news gives each boat's load, and who is left on the quay" {
  dial = Estimate { value: 0, margin: 0 }
  reading = Reading { depth: dial, gas: dial, swelling: dial, bearing: dial }
  departure = Departure { left: 31, stuck: 0 }
  week = WeekRecord {
    bulletin: Bulletin { season: :spring, week: 1, shaking: :faint, reading },
    responses: [
      Response {
        village: :dunmere,
        warning: :evacuate,
        is_pledged: false,
        departure,
        still_home: 2,
      },
    ],
    crossings: some_crossings(),
    left_on_quay: 9,
  }

  expect tell(:rumbled(week)).trim().lines() == [
    "Dunmere sends 31 people to the quay.",
    "The boats take 22 people: Petrel 17/18, Gannet 5/20.",
    "That leaves 9 people on the open quay.",
  ]
}

test "an eruption's news tells of the dead, the returned and the emigrated" {
  told = tell(:ended(Outcome {
    eruption: Eruption { force: :small, bearing: 0 },
    losses: [Loss { family: family("Rego", :ashgrove, 5), was_on_quay: false }],
    relief: Payout { left: 0 },
    emigrants: [family("Lima", :dunmere, 2)],
    crossings_home: some_crossings(),
    opinions: [
      Opinion { village: :ashgrove, experience: :unwarned, trust: 45, was_cheated: false },
    ],
  }))

  expect told.lines().last_items(8) == [
    "THE MOUNTAIN ERUPTS. A fissure opens, and burning rock pours down the N flank.",
    "This small eruption strikes Ashgrove.",
    "",
    "Dead at home: 5 people, of the families Rego of Ashgrove.",
    "The boats bring 22 people home, in 2 boatloads.",
    "Gone for good: 2 people, of the families Lima of Dunmere.",
    "",
    "  Ashgrove  trust 45  \"Where was your order when it mattered?\"",
  ]
}

test "relief is news if anyone was owed, or there's anything in the chest" {
  expect relief(Payout { left: 0 }) is none
  expect relief(Payout { left: 9 }) == "No relief is owed, and the chest keeps its 9 crowns."
  expect relief(Payout { unpaid: Debts { households: 1, crowns: 1 }, left: 0 })
    == "Relief paid: none. Unpaid: 1 crown to 1 household. That leaves 0 crowns in the chest."
}
