import ./island { Departure }

fn family(name: Str, village: Village, members: household.Members) -> Family {
  Family { name, village, members, roots: 50, stake: 20 }
}

fn response(warning: household.Warning, left: Size, stuck: Size, still_home: Size) -> Text {
  departure = Departure { left, stuck }
  tell_response(Response { village: :dunmere, warning, departure, still_home })
}

test response {
  :calm, 0, 0, 9      => ""
  :calm, 1, 0, 9      => "Dunmere sends 1 person to the quay, with no word from you.\n"
  :evacuate, 0, 0, 9  => "Dunmere ignores your order, with 9 people still at home.\n"
  :evacuate, 0, 0, 0  => "Dunmere stands empty.\n"
  :evacuate, 20, 9, 9 => "Dunmere sends 20 people to the quay. The road is too full for 9 more.\n"
}

test "the dead are counted and named, by where they were caught" {
  losses = [
    Loss { family: family("Lima", :dunmere, 2), was_on_quay: false },
    Loss { family: family("Gallo", :dunmere, 1), was_on_quay: true },
    Loss { family: family("Rego", :ashgrove, 5), was_on_quay: false },
  ]

  expect deaths(losses) == [
    "Dead at home: 7 people, of the families Rego of Ashgrove; Lima of Dunmere.",
    "Dead on the quay: 1 person, of the families Gallo of Dunmere.",
  ]
}

test "an eruption names the villages that it strikes" {
  expect struck_by(Eruption { force: :large, bearing: 320 }) == "Ashgrove and Cinderfold"
  expect struck_by(Eruption { force: :small, bearing: 177 }) == "no village"
}
