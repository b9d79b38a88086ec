import ./household { Family }
import ./island { Conditions }
import ./boats

test "a household tells of its own years, and a settler of none from before" {
  silva = Family { name: "Silva", village: :dunmere, members: 4, roots: 20, stake: 10 }
  var island = Island([silva])
  _ = island.warn(:dunmere, :evacuate, Conditions {
    season: :spring,
    shaking: :faint,
    roads_worth: 0,
  })

  island.look_back(2, none)
  island.welcome([Family { ..silva, name: "Novak", roots: 80 }], boats.fleet(0))

  expect visit(island, :dunmere).trim().lines() == [
    "You ask after some of the households of Dunmere.",
    "  Silva: 4 people, quick to run, on the quay. Trust 58.",
    "    Year 2: \"All that way, and not a tile out of place.\"",
    "  Novak: 4 people, hard to shift, at home. Trust 70.",
    "    \"We've had no trouble from you.\"",
  ]
  expect visit(island, :ashgrove) == "\nNobody lives in Ashgrove any more.\n"
}
