fn struck_by(eruption: Eruption) -> List<Village> {
  Village.all.filter(village => village.is_struck_by(eruption))
}

test "danger falls off on both sides of the vent, across north too" {
  expect Village.ashgrove.danger(Eruption { force: :small, bearing: 0 }) == 65
  expect Village.ashgrove.danger(Eruption { force: :small, bearing: each(20, 340) }) == 45
  expect Village.ashgrove.danger(Eruption { force: :small, bearing: each(56, 180, 304) }) == 0
}

test "an eruption strikes as many villages as the handbook says" {
  for bearing in 0..360 {
    expect struck_by(Eruption { force: :small, bearing }).size <= 2
    expect 2 <= struck_by(Eruption { force: :large, bearing }).size <= 3
    expect struck_by(Eruption { force: :great, bearing }).size >= 4
  }
}

test "a larger eruption is never safer" (village: Village, bearing: Bearing) {
  [small, large, great] = Force.all.map(force => village.danger(Eruption { force, bearing }))
    else panic("there are three forces")
  expect small <= large <= great
}

test "the quay is only safe from a small eruption that faces away from it" {
  expect quay_danger(Eruption { force: :small, bearing: 0 }) == 0
  expect quay_danger(Eruption { force: :small, bearing: 145 }) == 25
  expect quay_danger(Eruption { force: :large, bearing: 0 }) == 25
  expect quay_danger(Eruption { force: :great, bearing: 145 }) == 90
}

test "money widens the roads, and the high road stays the narrowest" {
  expect Village.all.map(village => village.road_capacity(0)) == [11, 16, 12, 15, 30]
  expect Village.all.map(village => village.road_capacity(1000)) == [48, 71, 55, 65, 130]
}
