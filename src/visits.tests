import ./boats
import ./household { Family }
import ./island { Conditions }
import ./playing { with_pledge, without_pledge }

test "a household tells of its own years, and a settler of none from before" {
  silva = Family { name: "Silva", village: :dunmere, members: 4, roots: 20, stake: 10 }
  var island = Island([silva])
  _ = island.face_week(:dunmere, without_pledge(:evacuate), Conditions {
    season: :spring,
    shaking: :faint,
    roads_worth: 0,
  })

  island.look_back(2, none)
  island.welcome([Family { ..silva, name: "Novak", roots: 80 }], boats.fleet(0))

  expect visit(island, :dunmere).trim().lines() == [
    "You ask after some of the households of Dunmere.",
    "  Silva: 4 people, quick to run, on the quay. Trust 58.",
    "    Year 2: \"All that way, and not a tile out of place.\"",
    "  Novak: 4 people, hard to shift, at home. Trust 70.",
    "    \"We've had no trouble from you.\"",
  ]
  expect visit(island, :ashgrove) == "\nNobody lives in Ashgrove any more.\n"
}

test "a household says when it was paid or cheated, even after its other memories have faded" {
  var island =
    Island([Family { name: "Silva", village: :dunmere, members: 4, roots: 0, stake: 10 }])
  conditions = Conditions { season: :spring, shaking: :strong, roads_worth: 0 }
  for year in 1..=4 {
    _ = island.face_week(:dunmere, with_pledge(:evacuate), conditions)
    _ = island.pay_relief(if year == 1 { 0 } else { 4 })
    island.look_back(year, none)
    _ = island.stand_down()
  }

  expect visit(island, :dunmere).lines().last_items(2) == [
    "    \"You paid us our relief in years 2, 3 and 4. You cheated us in year 1, and",
    "    we'll never believe a pledge again.\"",
  ]
}
