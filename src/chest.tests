// How the chest fills and pays its debts, and the taxes that follow, with the owner's worked cases.
import ./game { Game }
import ./playing { enter, expect_payout, lapsed_debts }

test "the chest fills by its share, never wears, and gets nothing from three shares" {
  var game = Game(7)
  expect enter(edit game, "look").contains("chest 0 0 0 crowns saved")
  expect enter(edit game, "spend 1 1 1 1").contains("chest 1 150 150 crowns saved")
  expect enter(edit game, "next; next").contains("chest 1 152 302 crowns saved")
  expect enter(edit game, "next; spend 1 1 1").contains("chest 0 0 302 crowns saved")
  record = enter(edit game, "next; chronicle")
  expect record.contains("149 on instruments, 150 on roads and 150 on boats. Put 150 in the relief")
  expect record.contains("206 on instruments, 206 on roads and 206 on boats.")
  expect record.count("in the relief chest") == 2 and game.chest == 302
}

test "a chest that covers the debts pays them all" {
  var game = Game(7)
  expect_payout(
    edit game,
    "spend 1 1 1 1; next; evacuate d; pledge d; next",
    "30 crowns to 6 households",
    "none",
    120,
  )
  expect enter(edit game, "chronicle").contains("30 left Dunmere")
}

test "an empty chest pays nobody" {
  var game = Game(7)
  expect_payout(
    edit game,
    "next; evacuate d; pledge d; next",
    "none",
    "33 crowns to 7 households",
    0,
  )
  expect enter(edit game, "chronicle").contains("33 left Dunmere")
}

test "a short chest pays as many as it can" {
  var game = Game(10)
  told = enter(edit game, "spend 3 3 3 1; next; evacuate c; pledge c; next")
  expect told.contains("The chest holds 60 crowns") and told.contains("Cinderfold sends 26")
  expect_payout(edit game, "next", "60 crowns to 10 households", "42 crowns to 6 households", 0)
  expect enter(edit game, "chronicle").contains("25 left Cinderfold")
}

test "after an eruption, only the living are paid" {
  var game = Game(13)
  _ = enter(edit game, "spend 1 1 1 1; {"next; ".repeat(8)}evacuate all; pledge all; next")
  expect game.chest == 459
  expect_payout(edit game, "next", "369 crowns to 85 households", "none", 90)
  expect game.island.census().dead == 117 and game.island.taxes(4) == 396
  expect 369 + lapsed_debts(game) == 473
}

test "a resignation settles nothing" {
  var game = Game(10)
  told = enter(edit game, "spend 1 1 1 1; next; evacuate a; pledge a; next; resign")
  expect not told.contains("Relief paid") and game.chest == 150
}

fn second_years_taxes(seed: u64, lines: Str) -> Int {
  var game = Game(seed)
  _ = enter(edit game, lines)
  expect game.date.year == 2
  game.island.taxes(2)
}

test second_years_taxes {
  7, "spend 1 1 1 1; next; evacuate d; pledge d; next"                    => 599
  7, "spend 1 1 1 1; next; evacuate d; next"                              => 592
  7, "next; evacuate d; pledge d; next"                                   => 590
  10, "spend 1 1 1 1; next; watch c; p c; next; next"                     => 598
  10, "spend 3 3 3 1; next; evacuate c; pledge c; next; next"             => 569
  10, "spend 1 1 1 1; next; evacuate a; pledge a; next; unpledge a; next" => 588
}
