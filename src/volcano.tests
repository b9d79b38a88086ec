fn rumbles_of(volcano: Volcano) -> List<Rumble> { volcano.years.filter_map(year => year.rumble) }

test force_of {
  49 => :small
  50 => :large
  74 => :large
  75 => :great
}

test "a seed has one history, and another seed has another" (seed: u64) {
  expect Volcano(seed).years == Volcano(seed).years
  expect Volcano(seed).years != Volcano(seed +% 1).years
}

test "the mountain rumbles most years, and erupts in few and never in the first two" (seed: u64) {
  volcano = Volcano(seed)
  expect 2 * rumbles_of(volcano).size > term_years
  expect 1 <= volcano.years.count(year => year.erupts()) <= 3
  expect not volcano.years[0].erupts() and not volcano.years[1].erupts()
}

test "magma climbs by its gas, and erupts just when it reaches the surface" (seed: u64) {
  for rumble in rumbles_of(Volcano(seed)) {
    var depth: Int = rumble.weeks[0].magma.depth
    for week in rumble.weeks {
      expect week.magma.depth == depth and depth > 0 and week.magma.gas >= 30
      depth -= 25 * week.magma.gas
    }

    match rumble.ending {
      :stalled(at) => { expect at == depth and depth > 0 }
      :erupted(_) => { expect depth <= 0 }
    }
  }
}

test "eruptions come in every size, and near misses are about as common" {
  rumbles = List.filled_by(200, seed => Volcano(u64(seed))).flat_map(volcano => rumbles_of(volcano))
  endings = rumbles.map(rumble => rumble.ending)
  eruptions = endings.count(ending => ending is :erupted(_))
  near_misses = endings.count(ending => ending is :stalled(depth) and depth < 1500)
  expect eruptions / 2 < near_misses < eruptions * 2
  for force in Force.all {
    expect endings.count(it => it is :erupted(eruption) and eruption.force == force) > eruptions / 8
  }
}

test "an eruption is the one that the swelling and the bulge foretold" (seed: u64) {
  for rumble in rumbles_of(Volcano(seed)) {
    last = rumble.weeks[rumble.weeks.size - 1].magma
    expect rumble.weeks.all(week => week.magma.bearing == last.bearing)
    if rumble.ending is :erupted(eruption) {
      expect eruption == Eruption { force: force_of(last.swelling), bearing: last.bearing }
    }
  }
}

fn many_weeks() -> List<Week> {
  List
    .filled_by(40, seed => Volcano(u64(seed)))
    .flat_map(volcano => rumbles_of(volcano))
    .flat_map(rumble => rumble.weeks)
}

test "each instrument errs both ways, and by its own amount" {
  noises =
    many_weeks().map(week => week.noises).map(it => [it.depth, it.gas, it.swelling, it.bearing])
  for dial in 0..4 {
    expect noises.count(it => it[dial] > 30) > noises.size / 5
    expect noises.count(it => it[dial] < -30) > noises.size / 5
    for other in 0..dial {
      expect noises.count(it => it[dial] == it[other]) < noises.size / 20
    }
  }
}

test "the shaking is only a rough guide to the depth" {
  weeks = many_weeks()
  expect weeks.all(week => week.shaking is not :violent or week.magma.depth < 3000)
  expect weeks.all(week => week.shaking is not :faint or week.magma.depth >= 2000)
  for shaking in Shaking.all {
    expect weeks.any(week => week.shaking == shaking and 2000 <= week.magma.depth < 3000)
  }
}
