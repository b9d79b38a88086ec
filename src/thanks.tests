// What being paid or cheated does to trust, with the owner's worked cases.
import ./game { Game }
import ./household { Treatment }
import ./playing { enter, expect_payout, trust_at_end }
import ./villages { Village }

fn trust_after(seed: u64, lines: Str, village: Village) -> Int? {
  var game = Game(seed)
  _ = enter(edit game, lines)
  trust_at_end(game, 1, village)
}

test trust_after {
  7, "next; evacuate d; pledge d; next", :dunmere                          => 56
  7, "next; evacuate d; next", :dunmere                                    => 60
  10, "spend 1 1 1 1; next; watch c; p c; next; next", :cinderfold         => 68
  10, "spend 3 3 3 1; next; evacuate c; pledge c; next; next", :cinderfold => 56
  10, "spend 1 1 1 1; next; evacuate e; pledge e; next; next", :eelhaven   => 66
}

// The trust of each household whose latest rumble ended with this treatment.
fn trusts_of(game: Game, treatment: Treatment) -> List<Int> {
  game.island.households
    .filter(it => it.memories.last()?.treatment == some(treatment))
    .map(it => Int(it.trust))
}

test "thanks touch neither the chest nor the taxes" {
  var game = Game(10)
  expect enter(edit game, "spend 1 1 1 1; next; evacuate e; pledge e; next")
    .contains("Eelhaven sends 59")
  expect_payout(edit game, "next", "116 crowns to 27 households", "none", 34)
  expect enter(edit game, "chronicle").contains("57 left Eelhaven")
  expect game.island.taxes(2) == 576
}

test "thanks make up for leaving on a watch" {
  var game = Game(10)
  _ = enter(edit game, "spend 1 1 1 1; next; watch c; pledge c; next; next")
  expect trusts_of(game, :paid) == List.filled(13, 70)
}

test "the paid give thanks, and their unpaid neighbors don't" {
  var game = Game(10)
  _ = enter(edit game, "spend 3 3 3 1; next; evacuate c; pledge c; next; next")
  expect trusts_of(game, :paid) == List.filled(10, 64)
  expect trusts_of(game, :cheated) == List.filled(6, 37)
}

test "those who got away on a watch and a pledge give thanks" {
  var game = Game(13)
  _ = enter(edit game, "spend 1 1 1 1; {"next; ".repeat(8)}watch d e; pledge d e; next")
  expect_payout(edit game, "next", "139 crowns to 33 households", "none", 320)
  expect game.island.census().dead == 62
  expect trust_at_end(game, 3, :dunmere) == 72 and trust_at_end(game, 3, :eelhaven) == 81
}

test "those who got away on a pledge alone were forewarned" {
  var game = Game(13)
  _ = enter(edit game, "spend 1 1 1 1; {"next; ".repeat(8)}pledge d e; next")
  expect_payout(edit game, "next", "72 crowns to 16 households", "none", 387)
  expect game.island.census().dead == 93 and game.island.taxes(4) == 420
  expect trust_at_end(game, 3, :dunmere) == 57 and trust_at_end(game, 3, :eelhaven) == 71
}

test "paying people to leave for nothing buys no trust" {
  var game = Game(20)
  _ = enter(edit game, "spend 1 1 1 1; next; pledge all; next; next; next")
  some(:rumbled(week)) =
    game.chronicle.last_where(it => it.event is :rumbled(_))?.event else panic("it rumbled")
  expect week.bulletin.week == 3 and week.responses.sum(it => it.departure.departed) == 108
  expect trusts_of(game, :paid) == List.filled(27, 70)
  expect Set.of(trusts_of(game, :not_due)).keys() == [73]
  expect Village.all.all(village => trust_at_end(game, 1, village) == 72)
}
