test "shares are proportions" {
  expected = Spending { instruments: 300, roads: 150, boats: 150, chest: 0 }
  expect Shares { instruments: 2, roads: 1, boats: 1 }.divide(600) == expected
  expect Shares { instruments: 50, roads: 25, boats: 25 }.divide(600) == expected
}

test "an odd crown is spent, but not on a work with no share" {
  expect Shares { instruments: 1, roads: 1, boats: 0 }.divide(601)
    == Spending { instruments: 300, roads: 301, boats: 0, chest: 0 }
}

test "the chest comes last in the rounding, and may take everything" {
  expect Shares { instruments: 1, roads: 1, boats: 1, chest: 1 }.divide(601)
    == Spending { instruments: 150, roads: 150, boats: 150, chest: 151 }
  expect Shares { instruments: 0, roads: 0, boats: 0, chest: 1 }.divide(601)
    == Spending { instruments: 0, roads: 0, boats: 0, chest: 601 }
}

test "the works lose a fifth of their worth each year" {
  worth = Worth { instruments: 1000, roads: 500, boats: 0 }
  expect worth.renewed(Spending { instruments: 0, roads: 100, boats: 70, chest: 30 })
    == Worth { instruments: 800, roads: 500, boats: 70 }
}
