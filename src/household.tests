import ./playing { with_pledge, without_pledge }

const quiet_week = Outlook {
  notice: no_word,
  shaking: :faint,
  neighbors_gone: 0,
  is_harvest: false,
}

const watch = Outlook { ..quiet_week, notice: without_pledge(:watch) }
const order = Outlook { ..quiet_week, notice: without_pledge(:evacuate) }
const pledge = Outlook { ..quiet_week, notice: with_pledge(:calm) }
const pledged_watch = Outlook { ..quiet_week, notice: with_pledge(:watch) }
const pledged_order = Outlook { ..quiet_week, notice: with_pledge(:evacuate) }

fn household(roots: Percent) -> Household {
  Household(Family { name: "Silva", village: :ashgrove, members: 4, roots, stake: 20 }, :home)
}

// Returns the week in which the household leaves, if it does within a long rumble.
fn week_of_leaving(take home: Household, outlook: Outlook) -> Int? {
  for week in 1..=8 {
    home.face_week(outlook, 100)
    if home.place is :quay { return week }
  }

  none
}

test "an order moves most at once, the deep-rooted later, and nobody leaves for no reason" {
  expect week_of_leaving(household(60), order) == 1
  expect week_of_leaving(household(75), order) == 2
  expect week_of_leaving(household(25), quiet_week) is none
}

test "the harvest holds a household back" {
  expect week_of_leaving(household(65), Outlook { ..order, is_harvest: true }) == 3
}

test "a pledge adds 15 to the urge to leave, and frees a household from its harvest" {
  is_harvest = each(false, true)
  expect household(14).wants_to_leave(Outlook { ..pledge, is_harvest })
  expect not household(15).wants_to_leave(Outlook { ..pledge, is_harvest })
  expect household(84).wants_to_leave(Outlook { ..pledged_order, is_harvest })
  expect not household(85).wants_to_leave(Outlook { ..pledged_order, is_harvest })
}

test "neighbors and shaking move a household that the mayor hasn't warned" {
  expect household(30)
    .wants_to_leave(Outlook { ..quiet_week, shaking: :strong, neighbors_gone: 90 })
  expect not household(30).wants_to_leave(Outlook { ..quiet_week, shaking: :strong })
  expect household(20).wants_to_leave(Outlook { ..quiet_week, shaking: :violent })
}

test "a watch gets the bags packed, and calm unpacks them" {
  var home = household(75)
  home.face_week(watch, 100)
  expect home.place is :home and home.wants_to_leave(order)
  home.face_week(quiet_week, 100)
  expect not home.wants_to_leave(order)
}

test "a full road keeps a household at home" {
  var home = household(30)
  home.face_week(order, 3)
  expect home.place is :home and home.alarm.is_stuck
  home.face_week(order, 4)
  expect home.place is :quay and not home.alarm.is_stuck
}

const nothing = Aftermath { has_erupted: false, is_village_struck: false, is_quay_struck: false }
const elsewhere = Aftermath { ..nothing, has_erupted: true }
const wave = Aftermath { ..elsewhere, is_quay_struck: true }
const disaster = Aftermath { ..elsewhere, is_village_struck: true }

// Takes the household through a rumble, and brings it home again.
fn Household.live_through(edit self, weeks: [Outlook], seen: Aftermath, road_room: Size = 100) {
  for outlook in weeks {
    if @place is :home { @face_week(outlook, road_room) }
  }

  @look_back(1, seen)
  if @place is :quay { @move_to(:home) }
}

fn experience_of(
  roots: Percent,
  weeks: [Outlook],
  seen: Aftermath,
  road_room: Size = 100,
) -> Experience {
  var home = household(roots)
  home.live_through(weeks, seen, road_room)
  home.memories[0].experience
}

test "what a household makes of a rumble that didn't touch its village" {
  expect experience_of(50, [quiet_week], each(nothing, elsewhere, wave)) == :left_in_peace
  expect experience_of(50, [watch], nothing) == :packed_for_nothing
  expect experience_of(10, [watch], nothing) == :left_on_a_watch
  expect experience_of(90, [order, quiet_week], nothing) == :ignored_the_order
  expect experience_of(50, [order], nothing, road_room: 0) == :queued_for_nothing
  expect experience_of(50, [order], nothing) == :fled_for_nothing
  expect experience_of(30, [Outlook { ..order, is_harvest: true }], nothing) == :lost_the_harvest
  expect experience_of(50, [order], elsewhere) == :spared
  expect experience_of(90, [order], each(elsewhere, wave)) == :passed_over
  expect experience_of(50, [order], wave) == :stranded
}

test "what a household makes of an eruption that struck its village" {
  expect experience_of(50, [order], disaster) == :saved
  expect experience_of(10, [watch], disaster) == :forewarned
  expect experience_of(90, [order], disaster) == :should_have_gone
  expect experience_of(50, [order], disaster, road_room: 0) == :stranded
  expect experience_of(50, [quiet_week], disaster) == :unwarned
  expect experience_of(90, [order, quiet_week], disaster) == :unwarned
}

test "a household that found the road full remembers it, even if it later gave up" {
  expect experience_of(50, [order, quiet_week], nothing, road_room: 0) == :queued_for_nothing

  // Only the shaking tips this one into going.
  shaken = Outlook { ..order, shaking: :violent }
  expect experience_of(85, [shaken, order], disaster, road_room: 0) == :stranded
}

test "a household doesn't hear an order that's given after it has left" {
  panic_week = Outlook { ..quiet_week, shaking: :violent }
  expect experience_of(20, [panic_week, order], nothing) == :fled_unbidden
}

test "each false alarm makes it slower, until it doesn't go at all" {
  var home = household(60), weeks = List<Int?>()
  for _ in 0..4 {
    weeks.push(week_of_leaving(home, order))
    home.live_through([order, order, order, order], nothing)
  }

  expect weeks == [1, 2, 3, none]
}

test "enough hardship drives a household away" {
  var home = household(10)
  for _ in 0..3 { home.live_through([order], nothing) }
  expect not home.has_had_enough()
  home.live_through([order], nothing)
  expect home.has_had_enough()
}

test "an order costs far less when the mountain erupts elsewhere than when nothing happens" {
  unrewarded =
    each(Experience.ignored_the_order, :queued_for_nothing, :fled_for_nothing, :lost_the_harvest)
  expect 2 * each(Experience.spared, :passed_over).trust_change >= unrewarded.trust_change
  expect Experience.lost_the_harvest.trust_change <= unrewarded.trust_change
}

test "an upheaval cuts a household's tax by a quarter, by half or to nothing" {
  expect [0, ruin / 4, ruin / 2, ruin].has(each(Experience.all).hardship)
}

// A household that has set out under a pledge, been paid or not, and come home again.
fn after_a_pledge(outlook: Outlook, seen: Aftermath, is_paid: Bool) -> Household {
  var home = household(10)
  home.face_week(outlook, 100)
  if is_paid and home.owed() > 0 { home.receive_relief() }
  home.live_through([], seen)
  home
}

// Returns the change of trust, and the hardship.
fn effect_of(outlook: Outlook, seen: Aftermath, is_paid: Bool) -> (Int, Int) {
  home = after_a_pledge(outlook, seen, is_paid)
  (home.trust - first_trust, home.hardship_in(1))
}

test "relief halves hardship and a loss of trust, rounding up, and then earns 3 in thanks" {
  expect effect_of(pledged_watch, nothing, is_paid: true) == (0, 3)
  expect effect_of(pledged_order, nothing, is_paid: true) == (-3, 5)
  expect effect_of(Outlook { ..pledged_order, is_harvest: true }, nothing, is_paid: true)
    == (-6, 10)
  expect effect_of(pledged_order, wave, is_paid: true) == (-2, 10)
  expect effect_of(pledged_order, disaster, is_paid: true) == (28, 5)
}

test "thanks stop short of making up for an order, when the mountain erupts elsewhere" {
  expect effect_of(pledged_order, elsewhere, is_paid: true) == (-1, 3)
}

test "a payment is thanked once, and not again in the next rumble" {
  var home = after_a_pledge(pledged_order, nothing, is_paid: true)
  expect home.trust == 67
  home.live_through([order], nothing)
  expect home.trust == 55
}

test "a broken pledge takes 15 off any change of trust, and eases no hardship" {
  expect effect_of(pledge, nothing, is_paid: false) == (-20, 5)
  expect effect_of(pledged_order, nothing, is_paid: false) == (-27, 10)
  expect effect_of(pledged_order, disaster, is_paid: false) == (10, 10)
}

test "the 15 comes off before trust is held to 100" {
  var home = after_a_pledge(pledged_order, disaster, is_paid: true)
  expect home.trust == 98
  home.live_through([pledged_order], disaster)
  expect home.trust == 100
}

test "a cheated household is owed if it leaves again, but even being paid doesn't win it back" {
  var home = after_a_pledge(pledged_order, nothing, is_paid: false)
  expect not home.wants_to_leave(pledge)
  home.face_week(pledged_order, 100)
  expect home.owed() == 4
  home.receive_relief()
  home.live_through([], nothing)
  expect not home.wants_to_leave(pledge)
  expect after_a_pledge(pledged_order, nothing, is_paid: true).wants_to_leave(pledge)
}

test "a cheated household gives thanks too, and they're added before trust is held to 0" {
  var home = after_a_pledge(pledged_order, nothing, is_paid: false), trusts = List<Int>()
  for is_paid in [true, false, false, true] {
    home.face_week(Outlook { ..pledged_order, shaking: :violent }, 100)
    if is_paid and home.owed() > 0 { home.receive_relief() }
    home.live_through([], nothing)
    trusts.push(home.trust)
  }

  expect trusts == [40, 13, 0, 0]
}

test "leaving on a pledge alone is judged just as leaving on a watch is" {
  (seen, is_paid) = (each(nothing, elsewhere, wave, disaster), each(false, true))
  unwarned = after_a_pledge(pledge, seen, is_paid)
  expect unwarned == after_a_pledge(pledged_watch, seen, is_paid)
}

test "so it is by a cheated household, which only the shaking moved" {
  var home = after_a_pledge(pledged_order, nothing, is_paid: false)
  home.live_through([Outlook { ..pledge, shaking: :violent }], disaster)
  expect home.memories[1].experience == :forewarned
}

test "a pledge is no warning to those who stay, who only queue, or who had already left" {
  (seen, verdict) = each((nothing, Experience.left_in_peace), (disaster, Experience.unwarned))
  expect experience_of(50, [pledge], seen) == verdict
  expect experience_of(10, [pledge], seen, road_room: 0) == verdict

  panic_week = Outlook { ..quiet_week, shaking: :violent }
  expect experience_of(20, [panic_week, pledge], nothing) == :fled_unbidden
}

test "a pledge that didn't move a household leaves no mark on its later weeks" {
  expect experience_of(75, [pledge, order], nothing) == :ignored_the_order
  expect experience_of(20, [pledge, Outlook { ..quiet_week, shaking: :violent }], nothing)
    == :fled_unbidden
}

// What someone who watched one household through a rumble would have seen.
data Story {
  heard: List<Warning> = [],
  was_turned_back: Bool = false,
  has_left: Bool = false,
  has_left_harvest: Bool = false,
  has_left_on_a_pledge: Bool = false,
  is_on_quay: Bool = false,
}

// Whether the household can truthfully say this of the rumble.
fn Story.bears_out(self, experience: Experience, seen: Aftermath) -> Bool {
  (was_ordered, was_watched) = (@heard.has(:evacuate), @heard.has(:watch) or @has_left_on_a_pledge)
  (was_left_alone, never_tried) = (not was_ordered and not was_watched, not @was_turned_back)
  is_struck = seen.is_village_struck
  match experience {
    :left_in_peace => not is_struck and was_left_alone and not @has_left
    :fled_unbidden => not is_struck and was_left_alone and @has_left
    :packed_for_nothing => not is_struck and was_watched and not was_ordered and not @has_left
    :left_on_a_watch => not is_struck and was_watched and not was_ordered and @has_left
    :ignored_the_order => not seen.has_erupted and was_ordered and never_tried and not @has_left
    :queued_for_nothing => not seen.has_erupted and @was_turned_back and not @has_left
    :fled_for_nothing => not seen.has_erupted and was_ordered and @has_left
    :lost_the_harvest => not seen.has_erupted and was_ordered and @has_left_harvest
    :passed_over => seen.has_erupted and not is_struck and was_ordered and not @has_left
    :spared => seen.has_erupted and not is_struck and was_ordered and @has_left
    :saved => is_struck and was_ordered and @has_left
    :forewarned => is_struck and was_watched and not was_ordered and @has_left
    :should_have_gone => is_struck and was_ordered and never_tried and not @has_left
    :stranded => if @has_left {
      @is_on_quay and seen.is_quay_struck
    } else {
      is_struck and @was_turned_back
    }
    :unwarned => is_struck
      and @heard.last() != some(:evacuate)
      and not @has_left_on_a_pledge
      and not (was_ordered and @was_turned_back)
  }
}

test "whatever a household goes through, it remembers only what really happened to it" (
  family: Family,
  weeks: List<(Outlook, Bool)>,
  gets_a_seat: Bool,
) {
  var home = Household(family, :home), story = Story {}
  for (outlook, is_road_open) in weeks {
    if story.has_left { break }
    sets_out = home.wants_to_leave(outlook)
    home.face_week(outlook, if is_road_open { 100 } else { 0 })
    story.heard.push(outlook.notice.warning)
    story.was_turned_back = story.was_turned_back or (sets_out and not is_road_open)
    story.has_left = sets_out and is_road_open
    story.has_left_harvest = story.has_left and outlook.is_harvest
    story.has_left_on_a_pledge = story.has_left and outlook.notice.is_pledged
  }

  story.is_on_quay = story.has_left and not gets_a_seat
  if story.has_left and gets_a_seat { home.move_to(:mainland) }
  seen = each(nothing, elsewhere, wave, disaster, Aftermath { ..disaster, is_quay_struck: true })
  home.look_back(1, seen)
  expect story.bears_out(home.memories[0].experience, seen)
}
