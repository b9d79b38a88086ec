// What comes of lifting an order or a watch, with the owner's worked cases.
import ./game { Game }
import ./household { Experience, Household }
import ./playing { enter, trust_at_end }
import ./villages { Village }

// The village's surviving households that made this of year 3's eruption.
fn survivors(game: Game, village: Village, experience: Experience) -> List<Household> {
  game.island.residents_of(village)
    .filter(it => it.memories.any(memory => memory.year == 3 and memory.experience == experience))
}

test "those who found the road full remember the order, once it's lowered to a watch" {
  var game = Game(13)
  _ = enter(edit game, "{"next; ".repeat(8)}evacuate d; next; watch d; next")
  stranded = survivors(game, :dunmere, :stranded).filter(it => it.trust == 66)
  expect stranded.size == 9 and stranded.any(it => it.family.name == "Greco")
  expect game.island.census().dead == 96 and trust_at_end(game, 3, :dunmere) == 85
  expect enter(edit game, "visit d").contains("We tried to go, and there was no way out.")
}

test "so they do once it's lifted altogether" {
  var game = Game(13)
  _ = enter(edit game, "{"next; ".repeat(8)}evacuate d; next; calm d; next")
  expect game.island.census().dead == 102 and trust_at_end(game, 3, :dunmere) == 83
}

test "those who never tried to go, or had no order, still ask where it was" {
  var game = Game(13)
  _ = enter(edit game, "{"next; ".repeat(6)}evacuate e; next; calm e; next; next; next; visit e")
  stranded = survivors(game, :eelhaven, :stranded)

  // Two quiet rumbles had raised trust to 76, but this year's settlers still had 70.
  expect stranded.map(it => (it.memories.size, it.trust)) == [(3, 66), (3, 66), (3, 66), (1, 60)]
  expect survivors(game, :eelhaven, :unwarned).map(it => it.trust) == [51, 51]
  expect trust_at_end(game, 3, :eelhaven) == 91 and trust_at_end(game, 3, :dunmere) == 51
}

test "one calm week wipes out the force of the watch before it" {
  (lead_in, stuck) = each(
    ("next; watch a; next; next; calm a; next", 60),
    ("next; next; next; next", 60),
    ("next; next; watch a; next; next", 85),
  )

  var game = Game(22)
  _ = enter(edit game, lead_in)
  expect enter(edit game, "evacuate a; next")
    .contains("Ashgrove sends 24 people to the quay. The road is too full for {stuck} more.")
}
