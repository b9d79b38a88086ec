// What an eruption does to those who wait on the quay, with the owner's worked cases.
import ./game { Game }
import ./playing { enter }

test "a small eruption that strikes Eelhaven can kill on the quay" {
  var game = Game(13)
  _ = enter(edit game, "{"next; ".repeat(15)}evacuate all")
  told = enter(edit game, "next")
  expect told.contains("This small eruption strikes Eelhaven.")
    and not told.contains("Dead at home")
  expect told.contains("Dead on the quay: 6 people, of the families Amaral of Eelhaven.")
}

test "a household that survives on a struck quay loses 10, though its village is spared" {
  var game = Game(13)
  expect enter(edit game, "{"next; ".repeat(8)}evacuate all; next; next")
    .contains("eruption strikes Dunmere and Eelhaven.")

  // All three had 76. Silva was on the quay, Teixeira stayed at home and Abreu sailed.
  told = enter(edit game, "visit b")
  for (name, words) in [
    ("Silva", "66. Year 3: \"We tried to go, and there was no way out.\""),
    ("Teixeira", "72. Year 3: \"It was real enough, but it passed us by.\""),
    ("Abreu", "72. Year 3: \"It was real enough, but it wasn't us.\""),
  ] {
    visited = told.cut_text("{name}: ").1 else panic("the mayor calls on it")
    expect visited.cut_text("Trust ").1 is some(rest) and rest.starts_with(words)
  }
}
