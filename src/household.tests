const quiet_week = Outlook { warning: :calm, shaking: :faint, neighbors_gone: 0, is_harvest: false }
const order = Outlook { ..quiet_week, warning: :evacuate }

fn household(roots: Percent) -> Household {
  Household(Family { name: "Silva", village: :ashgrove, members: 4, roots, stake: 20 }, :home)
}

// Returns the week in which the household leaves, if it does within a long rumble.
fn week_of_leaving(take home: Household, outlook: Outlook) -> Int? {
  for week in 1..=8 {
    home.face_week(outlook, 100)
    if home.place is :quay { return week }
  }

  none
}

test "an order moves most at once, the deep-rooted later, and nobody leaves for no reason" {
  expect week_of_leaving(household(60), order) == 1
  expect week_of_leaving(household(75), order) == 2
  expect week_of_leaving(household(25), quiet_week) is none
}

test "the harvest holds a household back" {
  expect week_of_leaving(household(65), Outlook { ..order, is_harvest: true }) == 3
}

test "neighbors and shaking move a household that the mayor hasn't warned" {
  expect household(30)
    .wants_to_leave(Outlook { ..quiet_week, shaking: :strong, neighbors_gone: 90 })
  expect not household(30).wants_to_leave(Outlook { ..quiet_week, shaking: :strong })
  expect household(20).wants_to_leave(Outlook { ..quiet_week, shaking: :violent })
}

test "a watch gets the bags packed, and calm unpacks them" {
  var home = household(75)
  home.face_week(Outlook { ..quiet_week, warning: :watch }, 100)
  expect home.place is :home and home.wants_to_leave(order)
  home.face_week(quiet_week, 100)
  expect not home.wants_to_leave(order)
}

test "a full road keeps a household at home" {
  var home = household(30)
  home.face_week(order, 3)
  expect home.place is :home and home.alarm.is_stuck
  home.face_week(order, 4)
  expect home.place is :quay and not home.alarm.is_stuck
}
