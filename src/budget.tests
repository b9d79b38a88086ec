test "shares are proportions" {
  expected = Crowns { instruments: 300, roads: 150, boats: 150 }
  expect Shares { instruments: 2, roads: 1, boats: 1 }.divide(600) == expected
  expect Shares { instruments: 50, roads: 25, boats: 25 }.divide(600) == expected
}

test "an odd crown is spent, but not on a work with no share" {
  expect Shares { instruments: 1, roads: 1, boats: 0 }.divide(601)
    == Crowns { instruments: 300, roads: 301, boats: 0 }
}

test "the works lose a fifth of their worth each year" {
  worth = Crowns { instruments: 1000, roads: 500, boats: 0 }
  expect worth.renewed(Crowns { instruments: 0, roads: 100, boats: 70 })
    == Crowns { instruments: 800, roads: 500, boats: 70 }
}
