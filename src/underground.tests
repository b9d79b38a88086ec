import ./game { Game }
import ./playing { play_by, silence, squeezed }

test "each decision is shown beside the magma, and the reading, that it was made on" (seed: u64) {
  var expected = List<Text>()
  years = Volcano(seed).years
  ended = play_by(seed, [silence], (edit game) => {
    year = years[game.date.year - 1]
    if game.bulletins().last() is some(shown) {
      magma = (year.rumble else panic("a bulletin comes from a rumble")).weeks[shown.week - 1].magma
      game.set_warning(:dunmere, :watch)
      seen = shown.reading
      expected.push(
        "{shown.week} {magma.depth} ({seen.depth.value}) {magma.gas} ({seen.gas.value}) "
          + "{magma.swelling} ({seen.swelling.value}) {direction(magma.bearing)} "
          + "({seen.bearing.value.zero_pad(3)}) watch D"
      )
    } else {
      expected.push(
        "Year {game.date.year}. As the council met, the swelling was {year.swelling} cm"
      )
    }

    game.advance()
  })

  var rest = squeezed(write(ended.chronicle, Volcano(seed)))
  for line in expected {
    (_, after) = rest.cut_text(line)
    expect after is not none
    rest = "{after else ""}"
  }
}

test "a mayor who resigns in a rumble learns how it ended, and nothing of later years" {
  var game = Game(7)
  game.advance()
  game.resign()
  told = write(game.chronicle, Volcano(7))
  expect told.contains("(resigned)") and told.contains("The magma stalled")
  expect not told.contains("Year 2")
}

fn ending_of(ending: volcano.Ending) -> Text {
  week = volcano.Week {
    magma: Magma { depth: 2000, gas: 40, swelling: 60, bearing: 320 },
    noises: volcano.Noises { depth: 0, gas: 0, swelling: 0, bearing: 0 },
    shaking: :strong,
  }

  write_ending(Rumble { season: :spring, weeks: [week], ending })
}

test "the revelation says how each rumble ended, and what a near miss would have struck" {
  expect ending_of(:erupted(Eruption { force: :large, bearing: 320 }))
    == "The magma broke through, in a large eruption."
  expect ending_of(:stalled(1200)) == "The magma stalled 1200 m down."
  expect ending_of(:stalled(1199))
    == "A NEAR MISS. The magma stalled just 1199 m down, and nobody ever knew. "
      + "It would have struck Ashgrove and Cinderfold."
}

test "a mayor who resigns at a council learns nothing of that year" {
  var game = Game(7)
  while game.date.year < 3 { game.advance() }
  game.resign()
  told = write(game.chronicle, Volcano(7))
  expect told.contains("Year 2") and not told.contains("Year 3")
}
