// A slow, plain version of a term, which the real game has to agree with after every turn. It
// borrows only what's drawn from the seed, and the tables: the fleet, the roads, each place's
// danger, and what each experience is worth. Keep its rules apart from the code's.
import random
import ./boats
import ./budget { Shares }
import ./families
import ./game { Game }
import ./household { Experience, Family, Place, Warning }
import ./island { Debts, Payout }
import ./villages { Village }
import ./volcano { Eruption, Rumble, Shaking, Volcano }
import ./chronicle

data Lived { year: Int, experience: Experience, hardship: Int }

data Home {
  family: Family,
  place: Place = :home,
  trust: Int = 70,
  past: List<Lived> = [],
  was_cheated: Bool = false,
  heard: List<Warning> = [],  // in each week of this rumble that it began at home
  weeks_queued: Int = 0,
  has_left_harvest: Bool = false,
  owed: Int = 0,
}

fn Home.is_resident(self) -> Bool { @place != :dead and @place != :emigrated }

fn Home.is_moved_by(
  self,
  warning: Warning,
  shaking: Shaking,
  gone: Int,
  is_harvest: Bool,
  is_pledged: Bool,
) -> Bool {
  packing = @heard.size - 1 - (@heard.find_last_where(it => it == :calm) else -1)
  weight = [0, @trust / 4, @trust * (6 + min(packing, 3)) / 6][Int(warning)]
  fear = [0, 10, 25][Int(shaking)]
  if is_pledged and not @was_cheated { return weight + fear + gone / 4 + 15 > @family.roots }
  weight + fear + gone / 4 > @family.roots + if is_harvest { @family.stake } else { 0 }
}

fn Home.experience(self, eruption: Eruption?) -> Experience {
  has_left_on_a_pledge = @owed > 0
  (was_ordered, was_watched, has_left) =
    (@heard.has(:evacuate), @heard.has(:watch) or has_left_on_a_pledge, @place != :home)
  if eruption is some(blast) {
    if @place == :quay and villages.quay_danger(blast) > 0 { return :stranded }
    if @family.village.danger(blast) > 0 {
      if has_left and was_ordered { return :saved }
      if has_left and was_watched { return :forewarned }
      if has_left { return :unwarned }
      if was_ordered and @weeks_queued > 0 { return :stranded }
      return if @heard.last() == some(:evacuate) { :should_have_gone } else { :unwarned }
    }

    if was_ordered and has_left { return :spared }
    if was_ordered { return :passed_over }
  }

  if was_ordered and has_left {
    return if @has_left_harvest { :lost_the_harvest } else { :fled_for_nothing }
  }

  if was_ordered {
    return if @weeks_queued > 0 { :queued_for_nothing } else { :ignored_the_order }
  }

  if was_watched {
    return if has_left { :left_on_a_watch } else { :packed_for_nothing }
  }

  if has_left { :fled_unbidden } else { :left_in_peace }
}

fn taxes(homes: [Home], year: Int) -> Int {
  var twentieths = 0
  for home in homes {
    lost = home.past.sum(lived => if lived.year == year - 1 { lived.hardship } else { 0 })
    if home.is_resident() { twentieths += home.family.members * (20 - lost) }
  }

  twentieths / 20
}

fn take_the_road(
  edit homes: List<Home>,
  village: Village,
  warning: Warning,
  shaking: Shaking,
  is_harvest: Bool,
  is_pledged: Bool,
  road: Int,
) {
  neighbors = homes.filter(it => it.family.village == village and it.is_resident())
  away = neighbors.filter(it => it.place != :home).sum(it => it.family.members)
  gone = 100 * away / max(neighbors.sum(it => it.family.members), 1)
  var room = road
  for edit home in homes {
    if home.family.village != village or home.place != :home { continue }
    is_moved = home.is_moved_by(warning, shaking, gone, is_harvest, is_pledged)
    home.heard.push(warning)
    if is_moved and home.family.members > room {
      home.weeks_queued += 1
    } else if is_moved {
      room -= home.family.members
      home.place = :quay
      home.has_left_harvest = is_harvest
      if is_pledged {
        home.owed = home.family.members * if is_harvest { 2 } else { 1 }
      }
    }
  }
}

fn take_the_boats(edit homes: List<Home>, worth: Size) {
  var free: List<Int> = boats.fleet(worth).map(boat => boat.capacity)
  for edit home in homes {
    if home.place == :quay and free.find_where(seats => seats >= home.family.members) is some(at) {
      free[at] -= home.family.members
      home.place = :mainland
    }
  }
}

// Returns each family that dies, and whether it was on the quay.
fn strike(
  edit homes: List<Home>,
  seed: u64,
  year: Int,
  eruption: Eruption?,
) -> List<(Family, Bool)> {
  var luck = random.stream(seed, 200 + year), dead = List<(Family, Bool)>()
  for edit home in homes {
    if eruption is some(blast) {
      roll = luck.below(100)
      if (home.place == :home and roll < home.family.village.danger(blast))
          or (home.place == :quay and roll < villages.quay_danger(blast)) {
        dead.push((home.family, home.place == :quay))
        home.place = :dead
        home.owed = 0
      }
    }
  }

  dead
}

// Each survivor in turn is paid or isn't, judges the mayor, and then comes home or emigrates.
fn end_rumble(edit homes: List<Home>, year: Int, eruption: Eruption?, chest: Int) -> Payout {
  var paid = List<Int>(), unpaid = List<Int>()
  for edit home in homes {
    if not home.is_resident() { continue }
    is_paid = 0 < home.owed <= chest - paid.sum()
    is_cheated = home.owed > 0 and not is_paid
    if is_paid { paid.push(home.owed) }
    if is_cheated { unpaid.push(home.owed) }
    experience = home.experience(eruption)
    var hardship: Int = experience.hardship, change = experience.trust_change
    if is_paid { hardship -= hardship / 2 }
    if is_paid and change < 0 { change += -change / 2 }
    if is_paid {
      // It gives its thanks a point at a time, for as long as a needless order still costs trust.
      is_struck = eruption is some(blast) and home.family.village.danger(blast) > 0
      must_lose = home.heard.has(:evacuate) and not is_struck
      for _ in 0..3 {
        if not must_lose or change + 1 < 0 { change += 1 }
      }
    }

    if is_cheated { change -= 15 }
    past = home.past + [Lived { year, experience, hardship }]
    is_worn_out = past.sum(lived => lived.hardship) > home.family.roots + 20
    home = Home {
      family: home.family,
      place: if home.place == :mainland and is_worn_out { :emigrated } else { :home },
      trust: (home.trust + change).clamp(0, 100),
      past,
      was_cheated: home.was_cheated or is_cheated,
    }
  }

  Payout {
    paid: Debts { households: paid.size, crowns: paid.sum() },
    unpaid: Debts { households: unpaid.size, crowns: unpaid.sum() },
    in_chest: chest - paid.sum(),
  }
}

fn expect_same_people(game: Game, homes: [Home]) {
  expect game.island.households.size == homes.size
  for i, real in game.island.households {
    expect (real.family, real.place, real.trust)
      == (homes[i].family, homes[i].place, homes[i].trust)
    expect real.memories.map(it => (it.year, it.experience))
      == homes[i].past.map(it => (it.year, it.experience))
    expect real.owed() == homes[i].owed
  }
}

// Each village that has anyone left gives its commonest view, and its average trust.
fn expect_opinions(opinions: [chronicle.Opinion], homes: [Home]) {
  expect opinions.map(it => it.village) == Village.all.filter(
    village => homes.any(it => it.family.village == village and it.is_resident())
  )
  for opinion in opinions {
    asked = homes.filter(it => it.family.village == opinion.village and it.is_resident())
    views = asked.map(it => it.past[it.past.size - 1].experience)
    expect opinion.trust == asked.sum(it => it.trust) / asked.size
    expect views.all(
      view => views.count(it => it == view) <= views.count(it => it == opinion.experience)
    )
  }
}

// The shares, the warnings and the pledges are used in turn, again and again.
fn play_both(seed: u64, budgets: [Shares], orders: [[Warning; 5]], pledges: [[Bool; 5]]) {
  var game = Game(seed), homes = families.founders(seed).map(family => Home { family }), weeks = 0
  var chest = 0
  for at, mountain in Volcano(seed).years {
    year = at + 1
    expect_same_people(game, homes)
    shares = budgets[at % budgets.size]
    game.set_shares(shares)
    (spent, due) = (game.spending(), taxes(homes, year))
    works_share = shares.instruments + shares.roads + shares.boats
    for_works = due * works_share / (works_share + shares.chest)
    expect spent.instruments + spent.roads + spent.boats == for_works
    chest += due - for_works
    game.advance()
    if mountain.rumble is some(rumble) {
      for week in rumble.weeks {
        expect_same_people(game, homes)
        pledged = pledges[weeks % pledges.size]
        for village in Village.all {
          warning = orders[weeks % orders.size][Int(village)]
          game.set_warning(village, warning)
          is_pledged = pledged[Int(village)]
          game.set_pledge(village, is_pledged)
          road = village.road_capacity(game.worth.roads)
          take_the_road(
            edit homes,
            village,
            warning,
            week.shaking,
            village.harvest == rumble.season,
            is_pledged,
            road,
          )
        }

        // The game hasn't yet played the week, but leaving doesn't change what's at stake.
        expect game.owed_if_all_left() == homes.sum(home => {
          village = home.family.village
          if home.place != :home or not pledged[Int(village)] { return home.owed }
          home.family.members * if village.harvest == rumble.season { 2 } else { 1 }
        })

        take_the_boats(edit homes, game.worth.boats)
        game.advance()
        weeks += 1
      }

      eruption = if rumble.ending is :erupted(blast) { some(blast) } else { none }
      dead = strike(edit homes, seed, year, eruption)
      payout = end_rumble(edit homes, year, eruption, chest)
      chest = payout.in_chest
      ending = game.chronicle.last_where(it => it.event is :ended(_))?.event
      some(:ended(outcome)) = ending else panic("the rumble has ended")
      expect outcome.losses.map(loss => (loss.family, loss.was_on_quay)) == dead
      expect outcome.relief == payout
      expect_opinions(outcome.opinions, homes)
    }

    expect game.chest == chest
    if year < 15 {
      homes.append(families.settlers(seed, year + 1).map(family => Home { family }))
    }
  }

  expect game.is_over()
  expect_same_people(game, homes)
}

type Budgets = List<Shares> where it.size > 0
type Orders = List<[Warning; 5]> where it.size > 0
type Pledges = List<[Bool; 5]> where it.size > 0

test "a term agrees with the plain model" (seed: u64, budgets: Budgets, orders: Orders) {
  play_both(seed, budgets, orders, [[false; 5]])
}

test "so does a term with pledges" (seed: u64, budgets: Budgets, orders: Orders, pledges: Pledges) {
  play_both(seed, budgets, orders, pledges)
}

test "so do the terms that run trust down to nothing, build it up, or crowd the quay" {
  shares = each(
    Shares { instruments: 1, roads: 1, boats: 1 },
    Shares { instruments: 0, roads: 1, boats: 0 },
  )
  orders: List<[Warning; 5]> = each(
    [[:calm; 5]],
    [[:evacuate; 5]],
    [[:watch; 5], [:watch; 5], [:watch; 5], [:watch; 5], [:evacuate; 5]],
  )

  for seed in 0..8 { play_both(u64(seed), [shares], orders, [[false; 5]]) }
}

test "so do the terms in which the chest covers no pledge, some or all" {
  shares = Shares { instruments: 3, roads: 3, boats: 3, chest: each(0, 1, 30) }
  warning = each(Warning.all)
  for seed in 0..4 { play_both(u64(seed), [shares], [[warning; 5]], [[true; 5]]) }
}
