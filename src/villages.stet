// The island's geography: where people live, and what an eruption would do there.
import ./volcano { Bearing, Eruption, Force, Season }

pub type Percent = Int where 0 <= it <= 100

// `shelter` grows with the distance from the crater. `road` is how much the road to the quay
// carries, as a percentage of an ordinary one.
pub table Village | title: Str | bearing: Bearing | shelter: Size | road: Size | crop: Str
    | harvest_name: Str | harvest: Season {
  ashgrove   | "Ashgrove"   | 0   | 0  | 75  | "grapes"  | "grape harvest"   | :autumn
  bellwater  | "Bellwater"  | 75  | 20 | 110 | "barley"  | "barley harvest"  | :summer
  cinderfold | "Cinderfold" | 285 | 10 | 85  | "wool"    | "wool harvest"    | :spring
  dunmere    | "Dunmere"    | 220 | 25 | 100 | "olives"  | "olive harvest"   | :winter
  eelhaven   | "Eelhaven"   | 145 | 40 | 200 | "herring" | "herring harvest" | :summer
}

// How many people can get from the village to the quay in a week.
pub fn Village.road_capacity(self, roads_worth: Size) -> Size {
  (15 + roads_worth / 20) * @road / 100
}

table reach(force: Force) -> Int {
  :small => 65
  :large => 115
  :great => 190
}

// The chance that the eruption kills a household that's at home in the village.
pub fn Village.danger(self, eruption: Eruption) -> Percent {
  turn = (eruption.bearing - @bearing).abs()
  exposure = reach(eruption.force) - @shelter - min(turn, 360 - turn)

  // At the fringe only ash falls, and even at the center a few find a cellar.
  if exposure < 10 { 0 } else { min(exposure, 90) }
}

pub fn Village.is_struck_by(self, eruption: Eruption) -> Bool { @danger(eruption) > 0 }

table wave_danger(force: Force) -> Percent {
  :small => 0
  :large => 25
  :great => 60
}

// The quay is at Eelhaven, and is also open to the wave that a large eruption raises.
pub fn quay_danger(eruption: Eruption) -> Percent {
  max(Village.eelhaven.danger(eruption), wave_danger(eruption.force))
}
