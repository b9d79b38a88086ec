const quiet_week = Outlook { warning: :calm, shaking: :faint, neighbors_gone: 0, is_harvest: false }
const order = Outlook { ..quiet_week, warning: :evacuate }

fn household(roots: Percent) -> Household {
  Household(Family { name: "Silva", village: :ashgrove, members: 4, roots, stake: 20 }, :home)
}

// Returns the week in which the household leaves, if it does within a long rumble.
fn week_of_leaving(take home: Household, outlook: Outlook) -> Int? {
  for week in 1..=8 {
    home.face_week(outlook, 100)
    if home.place is :quay { return week }
  }

  none
}

test "an order moves most at once, the deep-rooted later, and nobody leaves for no reason" {
  expect week_of_leaving(household(60), order) == 1
  expect week_of_leaving(household(75), order) == 2
  expect week_of_leaving(household(25), quiet_week) is none
}

test "the harvest holds a household back" {
  expect week_of_leaving(household(65), Outlook { ..order, is_harvest: true }) == 3
}

test "neighbors and shaking move a household that the mayor hasn't warned" {
  expect household(30)
    .wants_to_leave(Outlook { ..quiet_week, shaking: :strong, neighbors_gone: 90 })
  expect not household(30).wants_to_leave(Outlook { ..quiet_week, shaking: :strong })
  expect household(20).wants_to_leave(Outlook { ..quiet_week, shaking: :violent })
}

test "a watch gets the bags packed, and calm unpacks them" {
  var home = household(75)
  home.face_week(Outlook { ..quiet_week, warning: :watch }, 100)
  expect home.place is :home and home.wants_to_leave(order)
  home.face_week(quiet_week, 100)
  expect not home.wants_to_leave(order)
}

test "a full road keeps a household at home" {
  var home = household(30)
  home.face_week(order, 3)
  expect home.place is :home and home.alarm.is_stuck
  home.face_week(order, 4)
  expect home.place is :quay and not home.alarm.is_stuck
}

const nothing = Aftermath { has_erupted: false, is_village_struck: false, is_quay_struck: false }
const elsewhere = Aftermath { ..nothing, has_erupted: true }
const wave = Aftermath { ..elsewhere, is_quay_struck: true }
const disaster = Aftermath { ..elsewhere, is_village_struck: true }

// Takes the household through a rumble, and brings it home again.
fn Household.live_through(edit self, weeks: [Outlook], seen: Aftermath, road_room: Size = 100) {
  for outlook in weeks {
    if @place is :home { @face_week(outlook, road_room) }
  }

  @look_back(1, seen)
  if @place is :quay { @move_to(:home) }
}

fn experience_of(
  roots: Percent,
  weeks: [Outlook],
  seen: Aftermath,
  road_room: Size = 100,
) -> Experience {
  var home = household(roots)
  home.live_through(weeks, seen, road_room)
  home.memories[0].experience
}

test "what a household makes of a rumble that didn't touch its village" {
  watch = Outlook { ..quiet_week, warning: :watch }
  expect experience_of(50, [quiet_week], each(nothing, elsewhere, wave)) == :left_in_peace
  expect experience_of(50, [watch], nothing) == :packed_for_nothing
  expect experience_of(10, [watch], nothing) == :left_on_a_watch
  expect experience_of(90, [order, quiet_week], nothing) == :ignored_the_order
  expect experience_of(50, [order], nothing, road_room: 0) == :queued_for_nothing
  expect experience_of(50, [order], nothing) == :fled_for_nothing
  expect experience_of(30, [Outlook { ..order, is_harvest: true }], nothing) == :lost_the_harvest
  expect experience_of(50, [order], elsewhere) == :spared
  expect experience_of(50, [order], wave) == :stranded
}

test "what a household makes of an eruption that struck its village" {
  expect experience_of(50, [order], disaster) == :saved
  expect experience_of(10, [Outlook { ..quiet_week, warning: :watch }], disaster) == :forewarned
  expect experience_of(90, [order], disaster) == :should_have_gone
  expect experience_of(50, [order], disaster, road_room: 0) == :stranded
  expect experience_of(50, [quiet_week], disaster) == :unwarned
  expect experience_of(90, [order, quiet_week], disaster) == :unwarned
}

test "a household that found the road full remembers it, even if it later gave up" {
  expect experience_of(50, [order, quiet_week], nothing, road_room: 0) == :queued_for_nothing

  // Only the shaking tips this one into going.
  shaken = Outlook { ..order, shaking: :violent }
  expect experience_of(85, [shaken, order], disaster, road_room: 0) == :stranded
}

test "a household doesn't hear an order that's given after it has left" {
  panic_week = Outlook { ..quiet_week, shaking: :violent }
  expect experience_of(20, [panic_week, order], nothing) == :fled_unbidden
}

test "each false alarm makes it slower, until it doesn't go at all" {
  var home = household(60), weeks = List<Int?>()
  for _ in 0..4 {
    weeks.push(week_of_leaving(home, order))
    home.live_through([order, order, order, order], nothing)
  }

  expect weeks == [1, 2, 3, none]
}

test "enough hardship drives a household away" {
  var home = household(10)
  for _ in 0..3 { home.live_through([order], nothing) }
  expect not home.has_had_enough()
  home.live_through([order], nothing)
  expect home.has_had_enough()
}

test "an order costs far less when the mountain erupts elsewhere than when nothing happens" {
  unrewarded =
    each(Experience.ignored_the_order, :queued_for_nothing, :fled_for_nothing, :lost_the_harvest)
  expect 2 * Experience.spared.trust_change >= unrewarded.trust_change
  expect Experience.lost_the_harvest.trust_change <= unrewarded.trust_change
}

test "an upheaval cuts a household's tax by a quarter, by half or to nothing" {
  expect [0, ruin / 4, ruin / 2, ruin].has(each(Experience.all).hardship)
}
