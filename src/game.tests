import ./playing { Decision, Decisions, equal_shares, play, play_by, silence }

// All that the chronicle says about the mountain, apart from the instruments' readings.
fn mountain_in(game: Game) -> List<Text> {
  game.chronicle.filter_map(entry => match entry.event {
    :slept => some("{entry.year} slept")
    :rumbled(week) => some("{entry.year} {week.bulletin.season} {week.bulletin.shaking}")
    :ended(outcome) => outcome.eruption.map(eruption => "{entry.year} {eruption}")
    :founded(_) | :settled(_) | :spent(_) => none
  })
}

test "the mountain does the same whatever the mayor does" (seed: u64, decisions: Decisions) {
  expect mountain_in(play(seed, decisions)) == mountain_in(play(seed, [silence]))
}

test "after every turn, the register agrees with the chronicle" (seed: u64, decisions: Decisions) {
  _ = play_by(seed, decisions, (edit game) => {
    game.advance()
    var counted = island.Census {}
    for entry in game.chronicle {
      match entry.event {
        :founded(arrived) | :settled(arrived) => counted.home += arrived.sum(it => it.members)
        :rumbled(week) => {
          departed = week.responses.sum(response => response.departure.departed)
          sailed = week.crossings.sum(trip => trip.passengers)
          counted.home -= departed
          counted.quay += departed - sailed
          counted.mainland += sailed
          expect week.still_on_quay == counted.quay
          expect week.crossings.all(trip => trip.passengers <= trip.boat.capacity)
        }
        :ended(outcome) => {
          dead = outcome.losses.sum(loss => loss.family.members)
          emigrated = outcome.emigrants.sum(family => family.members)
          returned = outcome.crossings_home.sum(trip => trip.passengers)
          counted = island.Census {
            home: counted.home + counted.quay + returned - dead,
            mainland: counted.mainland - returned - emigrated,
            emigrated: counted.emigrated + emigrated,
            dead: counted.dead + dead,
          }
        }
        :spent(_) | :slept => {}
      }
    }

    expect counted == game.island.census()
  })
}

test "a term has a council in each of its years, and only then is the truth told" (seed: u64) {
  var councils = List<Int>()
  ended = play_by(seed, [silence], (edit game) => {
    expect game.revelation() is none
    if game.date.turn is :council { councils.push(game.date.year) }
    game.advance()
  })

  expect councils == List.filled_by(15, index => index + 1)
  expect ended.revelation() == Volcano(seed)
}

test "warnings stand from week to week, and are lifted when the rumble ends" {
  var game = Game(1)
  while not game.is_over() {
    if game.date.turn is :week(index) {
      expect game.notice(:dunmere).warning == if index == 0 { :calm } else { :watch }
      game.set_warning(:dunmere, :watch)
    }

    game.advance()
  }
}

// Ways to govern, for checking that the game rewards judgment.
type Style = silent | jumpy | last_minute | careful

// Goes only by what a player is shown.
fn warning_by(style: Style, bulletins: [Bulletin], village: Village) -> Warning {
  readings = bulletins.map(bulletin => bulletin.reading)
  recent = readings.last_items(2)
  gas = recent.sum(reading => reading.gas.value) / recent.size
  latest = readings[readings.size - 1]
  weeks_left = latest.depth.value.ceil_div(25 * max(gas, 1))
  swelling = readings.sum(reading => reading.swelling.value) / readings.size
  feared = Eruption { force: volcano.force_of(swelling + 8), bearing: latest.bearing.value }
  is_exposed = village.is_struck_by(feared)
  match style {
    :silent => :calm
    :jumpy => :evacuate
    :last_minute => if is_exposed and weeks_left <= 1 { :evacuate } else { :calm }
    :careful if not is_exposed or gas < 36 => :calm
    :careful => if weeks_left <= 3 and gas >= 48 or weeks_left <= 2 { :evacuate } else { :watch }
  }
}

// Totals over the same forty islands.
data Toll { dead: Int = 0, emigrated: Int = 0 }

fn toll_of(style: Style, shares: Shares = equal_shares) -> Toll {
  var toll = Toll {}
  for seed in 0..40 {
    ended = play_by(u64(seed), [Decision { ..silence, shares }], (edit game) => {
      bulletins = game.bulletins()
      if not bulletins.is_empty() {
        for village in Village.all {
          game.set_warning(village, warning_by(style, bulletins, village))
        }
      }

      game.advance()
    })

    toll.dead += ended.island.census().dead
    toll.emigrated += ended.island.census().emigrated
  }

  toll
}

test "reading the instruments saves more lives than silence, panic or waiting to be sure" {
  careful = toll_of(:careful)
  for style in [Style.silent, Style.jumpy, Style.last_minute] {
    expect toll_of(style).dead > 2 * careful.dead
  }

  expect toll_of(:jumpy).emigrated > 3 * careful.emigrated
}

test "none of the three works can be neglected" {
  balanced = toll_of(:careful)
  for shares in [
    Shares { ..equal_shares, instruments: 0 },
    Shares { ..equal_shares, roads: 0 },
    Shares { ..equal_shares, boats: 0 },
  ] {
    toll = toll_of(:careful, shares)
    expect 2 * (toll.dead + toll.emigrated) > 3 * (balanced.dead + balanced.emigrated)
  }
}

test "each week goes by the mayor's warnings, and by the works that were paid for" (
  seed: u64,
  decision: Decision,
) {
  _ = play_by(seed, [decision], (edit game) => {
    game.advance()
    if game.chronicle.last()?.event is some(:rumbled(week)) {
      expect week.crossings.map(trip => trip.boat) == boats.fleet(game.worth.boats)
      expect week.responses.map(response => response.notice) == decision.notices[..]
      expect week.responses.all(
        it => it.departure.departed <= it.village.road_capacity(game.worth.roads)
      )
    }
  })
}

test "the works gain every crown that the chronicle says was spent" (
  seed: u64,
  decisions: Decisions,
) {
  _ = play_by(seed, decisions, (edit game) => {
    game.advance()
    var instruments = 200, roads = 200, boats = 200
    for entry in game.chronicle {
      :spent(spent) = entry.event else continue
      instruments = instruments * 4 / 5 + spent.instruments
      roads = roads * 4 / 5 + spent.roads
      boats = boats * 4 / 5 + spent.boats
    }

    expect game.worth == Worth { instruments, roads, boats }
  })
}

test "all the taxes can go to any one work" {
  for (shares, worth) in [
    (Shares { instruments: 1, roads: 0, boats: 0 }, [759, 160, 160]),
    (Shares { instruments: 0, roads: 1, boats: 0 }, [160, 759, 160]),
    (Shares { instruments: 0, roads: 0, boats: 1 }, [160, 160, 759]),
  ] {
    var game = Game(7)  // It has 599 people.
    game.set_shares(shares)
    game.advance()
    expect [game.worth.instruments, game.worth.roads, game.worth.boats] == worth
  }
}

test "people come home in the boats that were paid for" (seed: u64, decision: Decision) {
  var worth_in = Map<Int, Size>()
  game = play_by(seed, [decision], (edit game) => {
    game.advance()
    if game.date.turn is :week(_) { worth_in[game.date.year] = game.worth.boats }
  })

  for entry in game.chronicle {
    :ended(outcome) = entry.event else continue
    fleet = boats.fleet(worth_in.get(entry.year) else panic("a rumble has weeks"))
    for voyage in outcome.crossings_home.chunks(fleet.size) {
      expect voyage.map(trip => trip.boat) == fleet
    }
  }
}

test "a needless order costs trust in every year of the term, the last ones too" {
  var years_tried = Set<Int>()
  for seed in 0..6 {
    var silent = Game(u64(seed))
    while not silent.is_over() {
      if silent.date.turn == :week(0) and silent.rumble().ending is :stalled(_) {
        var ordered = copy silent
        ordered.set_warning(:dunmere, :evacuate)
        while ordered.date.turn is :week(_) { ordered.advance() }
        for i, was in silent.island.households {
          if was.family.village is :dunmere and was.is_resident() {
            expect ordered.island.households[i].trust < was.trust
            years_tried.add(silent.date.year)
          }
        }
      }

      silent.advance()
    }
  }

  expect years_tried.size == 15
}

test "a near miss is judged like any other false alarm" {
  var game = Game(7)
  while game.date.year < 3 { game.advance() }
  expect game.rumble().ending == :stalled(205)
  while game.date.year == 3 { game.advance() }
  for resident in game.island.households {
    expect resident.memories.all(it => it.experience is :left_in_peace | :fled_unbidden)
  }
}

fn heads_in(households: [Household], village: Village, is_counted: fn(Household) -> Bool) -> Int {
  households.sum(it => if it.family.village == village and is_counted(it) {
    it.family.members
  } else {
    0
  })
}

// The families that weren't in the place before, and are now.
fn newly_in(
  place: household.Place,
  before: [Household],
  after: [Household],
) -> List<household.Family> {
  List
    .filled_by(before.size, i => i)
    .filter(i => before[i].place != place and after[i].place == place)
    .map(i => after[i].family)
}

test "each entry names the villages and the families that it really happened to" (
  seed: u64,
  decisions: Decisions,
) {
  _ = play_by(seed, decisions, (edit game) => {
    previous = copy game
    game.advance()
    (before, after) = (copy previous.island.households, game.island.households)
    for entry in game.chronicle[previous.chronicle.size..] {
      expect entry.year
        == if entry.event is :settled(_) { game.date.year } else { previous.date.year }
      match entry.event {
        :rumbled(week) => for response in week.responses {
          was_home = heads_in(before, response.village, it => it.place is :home)
          expect response.still_home == was_home - response.departure.departed
          if game.date.turn is :week(_) {
            expect response.still_home == heads_in(after, response.village, it => it.place is :home)
            expect response.departure.stuck
              == heads_in(after, response.village, it => it.is_resident() and it.alarm.is_stuck)
          }
        }
        :ended(outcome) => {
          expect outcome.losses.map(loss => loss.family) == newly_in(:dead, before, after)
          expect outcome.emigrants == newly_in(:emigrated, before, after)
        }
        :settled(settlers) => { expect settlers == after[before.size..].map(it => it.family) }
        :founded(_) | :spent(_) | :slept => {}
      }
    }
  })
}
