// How pledges are made and withdrawn, and who is moved and owed, with the owner's worked cases.
import ./game { Game }
import ./playing { enter, expect_payout }
import ./villages { Village }

test "a pledge moves a village at its harvest, where a watch alone doesn't" {
  var game = Game(10), unpledged = Game(10)
  expect enter(edit game, "spend 1 1 1 1; next; watch c; p c; next").contains("Cinderfold sends 23")
  expect_payout(edit game, "next", "88 crowns to 13 households", "none", 62)
  expect enter(edit game, "chronicle").contains("21 left Cinderfold")
  expect not enter(edit unpledged, "spend 1 1 1 1; next; watch c; next; next")
    .contains("Cinderfold sends")
}

test "a pledge stands through any warning, until it's withdrawn or the rumble ends" {
  var game = Game(10)
  _ = enter(edit game, "next; pledge a b d")
  expect enter(edit game, "unpledge b").contains("pledged to Ashgrove and Dunmere.")
  expect enter(edit game, "calm all; next").contains("pledged to Ashgrove and Dunmere.")
  _ = enter(edit game, "next")
  expect not Village.all.any(village => game.notice(village).is_pledged)
}

test "a pledge out of turn, or a mistaken one, is refused and changes nothing" {
  (lead_in, line, refusal) = each(
    ("look", "pledge d", "the budget comes first"),
    ("look", "unpledge d", "the budget comes first"),
    ("look", "spend 0 0 0 0", "at least one share"),
    ("look", "spend 1 1 1 1000001", "a million or less"),
    ("look", "spend 1 1 1 1 1", "Give three shares"),
    ("next", "pledge", "Name some villages"),
    ("next", "pledge d x", "Name some villages"),
  )

  var game = Game(7)
  _ = enter(edit game, lead_in)
  before = copy game
  expect enter(edit game, line).contains(refusal)
  expect game == before
}

test "the chronicle and the revelation give each week's pledges with its warnings" {
  var game = Game(10)
  _ = enter(edit game, "next; evacuate a b c; watch d e; pledge a b d e; next; unpledge all; next")
  (record, some(truth)) =
    enter(edit game, "resign").cut_text("really happening") else panic("it's over")
  expect record.contains("Week 1 (evacuate ABC, watch DE, pledge ABDE):")
  expect record.contains("Week 2 (evacuate ABC, watch DE):")
  expect truth.contains(") evacuate ABC, watch DE pledge ABDE 2 ") and truth.count("pledge A") == 1
}

test "a pledge with no warning is still a word from the mayor, even if it moves nobody" {
  var game = Game(4)  // A pledge alone needs strong shaking, which comes in the third week here.
  told = enter(edit game, "next; pledge all; next; next; next")
  expect told.contains(" sends ") and not told.contains("no word from you")

  game = Game(10)
  expect enter(edit game, "next; pledge all; next; chronicle")
    .contains("Week 1 (calm, pledge all): Nobody left.")
}

test "a pledge is answered with the chest, and with what it could cost" {
  var game = Game(7)
  expect enter(edit game, "spend 1 1 1 1; next; evacuate d; pledge d").contains(
    "pledged to Dunmere. The chest holds 150 crowns. You owe 0 so far, and would owe 121 if"
  )
}

test "a withdrawn pledge is still owed to those who took it" {
  var game = Game(10)
  expect enter(edit game, "spend 1 1 1 1; next; evacuate a; pledge a; next")
    .contains("You owe 22 so far")
  expect enter(edit game, "unpledge a").contains(
    "pledged to no village. The chest holds 150 crowns. You owe 22 so far, and would owe 22 if"
  )
  expect_payout(edit game, "next", "22 crowns to 6 households", "none", 128)
  expect enter(edit game, "chronicle").count("22 left Ashgrove") == 2
}

test "a pledge owes nothing to those who had already left" {
  var game = Game(10)
  told = enter(edit game, "spend 1 1 1 1; next; evacuate a; next; pledge a")
  ashgrove = game.island.census_of(:ashgrove)
  expect told.contains("You owe 0 so far, and would owe {ashgrove.total() - 22} if")
}

test "the cheated don't believe the next pledge, and their neighbors do" {
  var game = Game(7)
  _ = enter(edit game, "next; evacuate d; pledge d; next; next; next; watch d; pledge d")
  told = enter(edit game, "next")
  expect game.date.year == 3
  expect told.contains("Dunmere sends 26 people") and told.contains("You owe 52 so far")
}
