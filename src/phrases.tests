import ./playing { play, silence }

fn loss(name: Str, village: Village, members: household.Members, was_on_quay: Bool) -> Loss {
  Loss { family: Family { name, village, members, roots: 50, stake: 20 }, was_on_quay }
}

test "the dead are counted and named, by where they were caught" {
  losses = [
    loss("Lima", :dunmere, 2, was_on_quay: false),
    loss("Gallo", :dunmere, 1, was_on_quay: true),
    loss("Rego", :ashgrove, 5, was_on_quay: false),
  ]

  expect deaths(losses) == [
    "Dead at home: 7 people, of the families Rego of Ashgrove; Lima of Dunmere.",
    "Dead on the quay: 1 person, of the families Gallo of Dunmere.",
  ]
}

test "an eruption names the villages that it strikes" {
  expect struck_by(Eruption { force: :large, bearing: 320 }) == "Ashgrove and Cinderfold"
  expect struck_by(Eruption { force: :small, bearing: 177 }) == "no village"
}

test "relief is news if anyone was owed, or there's anything in the chest" {
  expect relief(Payout { in_chest: 0 }) is none
  expect relief(Payout { in_chest: 9 }) == "No relief is owed, and the chest keeps its 9 crowns."
  expect relief(Payout { unpaid: Debts { households: 1, crowns: 1 }, in_chest: 0 })
    == "Relief paid: none. Unpaid: 1 crown to 1 household. That leaves 0 crowns in the chest."
}

test compass_point {
  0   => "N"
  22  => "N"
  23  => "NE"
  285 => "W"
  359 => "N"
}

fn orders_for(warnings: [Warning; 5]) -> Text {
  var decision = copy silence
  for at, warning in warnings { decision.notices[at].warning = warning }
  game = play(7, [decision], turns: 2)
  :rumbled(week) = game.chronicle[2].event else panic("island 7 rumbles in its first year")
  orders(week)
}

test orders_for {
  [:calm; 5]                                   => "calm"
  [:evacuate; 5]                               => "evacuate all"
  [:watch, :watch, :calm, :watch, :watch]      => "watch ABDE"
  [:watch, :evacuate, :calm, :calm, :evacuate] => "evacuate BE, watch A"
}
