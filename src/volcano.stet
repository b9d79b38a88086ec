// The hidden life of the mountain. All of it is drawn from the seed before the mayor takes office,
// and nothing can change it afterward, so it can't react to a warning.
import random

pub const term_years = 15

// Magma with less gas than this stops rising.
pub const stall_gas = 30

// Each week, magma climbs this many meters for each point of gas.
pub const climb_per_gas = 25

pub type Depth = Int where 0 <= it <= 7000  // meters below the surface
pub type Gas = Int where 0 <= it <= 100
pub type Swelling = Int where 0 <= it <= 200  // centimeters that the ground has risen
pub type Bearing = Int where 0 <= it < 360    // degrees clockwise from north

// How far off an instrument is, as a percentage of its margin of error.
pub type Noise = Int where -100 <= it <= 100

pub type Season = spring | summer | autumn | winter

// What anyone on the island can feel, with no instrument.
pub type Shaking = faint | strong | violent

// The gas decides whether the magma reaches the surface. The swelling decides how large the
// eruption would be, and the bearing which flank it would come from.
pub data Magma { depth: Depth, gas: Gas, swelling: Swelling, bearing: Bearing }

pub data Noises { depth: Noise, gas: Noise, swelling: Noise, bearing: Noise }

// The noise is drawn along with the magma, so that no choice of the mayor's can reroll it.
pub data Week { magma: Magma, noises: Noises, shaking: Shaking }

pub table Force | from_swelling: Swelling {
  small         | 0
  large         | 50
  great         | 75
}

pub data Eruption { force: Force, bearing: Bearing }

// What the magma does at the end of a rumble's last week.
pub type Ending = stalled(Depth) | erupted(Eruption)

pub data Rumble { season: Season, weeks: List<Week>, ending: Ending } where weeks.size > 0

// `swelling` is as of the new year, before any rumble adds to it.
pub data Year { swelling: Swelling, rumble: Rumble? }

pub fn Year.erupts(self) -> Bool { @rumble is some(rumble) and rumble.ending is :erupted(_) }

pub type Volcano { pub readonly years: List<Year> } where years.size == term_years

// Draws histories until one makes a good term of office.
pub fn Volcano.new(seed: u64) -> Volcano {
  // The mountain rumbles most years, and erupts in very few.
  claim result.years.count(year => year.rumble is not none) >= 10
  claim 1 <= result.years.count(year => year.erupts()) <= 3

  var rng = random.stream(seed, 0)
  loop {
    years = draw_years(edit rng)
    rumbles = years.count(year => year.rumble is not none)
    eruptions = years.count(year => year.erupts())

    // A new mayor gets two years to learn the instruments.
    starts_gently = not years.first_items(2).any(year => year.erupts())
    if rumbles >= 10 and 1 <= eruptions <= 3 and starts_gently { return Volcano { years } }
  }
}

fn draw_years(edit rng: random.Rng) -> List<Year> {
  var years = List<Year>(), swelling: Swelling = rng.between(15, 45)
  for _ in 0..term_years {
    rumble = if rng.below(100) < 80 { some(draw_rumble(edit rng, swelling)) } else { none }
    year = Year { swelling, rumble }

    // The chamber fills a little each year, until an eruption drains it.
    swelling = if year.erupts() { rng.between(15, 40) } else { swelling + rng.between(1, 5) }
    years.push(year)
  }

  years
}

fn draw_rumble(edit rng: random.Rng, chamber: Swelling) -> Rumble {
  season = Season.all[rng.below(Season.all.size)]
  supply = rng.between(-14, 1)  // Most batches of magma lose gas as they rise.
  var weeks = List<Week>()
  var magma = Magma {
    depth: 10 * rng.between(500, 700),
    gas: rng.between(35, 75),
    swelling: chamber + rng.between(0, 30),
    bearing: rng.below(360),
  }

  loop {
    weeks.push(Week {
      magma,
      noises: draw_noises(edit rng),
      shaking: draw_shaking(edit rng, magma),
    })

    depth = magma.depth - magma.gas * climb_per_gas
    if depth <= 0 {
      eruption = Eruption { force: force_of(magma.swelling), bearing: magma.bearing }
      return Rumble { season, weeks, ending: :erupted(eruption) }
    }

    // Now and then a crack lets the gas out, so even a sure thing can come to nothing.
    leak = if rng.below(100) < 20 { 30 } else { 0 }
    gas = min(magma.gas + supply + rng.between(-9, 9) - leak, 100)
    if gas < stall_gas { return Rumble { season, weeks, ending: :stalled(depth) } }
    magma = Magma { ..magma, depth, gas, swelling: magma.swelling + rng.between(0, 3) }
  }
}

pub fn force_of(swelling: Size) -> Force {
  if swelling >= Force.great.from_swelling { return :great }
  if swelling >= Force.large.from_swelling { :large } else { :small }
}

fn draw_shaking(edit rng: random.Rng, magma: Magma) -> Shaking {
  felt_depth = magma.depth + rng.between(-1500, 1500)
  if felt_depth < 1500 { :violent } else if felt_depth < 3500 { :strong } else { :faint }
}

fn draw_noises(edit rng: random.Rng) -> Noises {
  Noises {
    depth: draw_noise(edit rng),
    gas: draw_noise(edit rng),
    swelling: draw_noise(edit rng),
    bearing: draw_noise(edit rng),
  }
}

// The sum of two draws makes small errors likelier than large ones.
fn draw_noise(edit rng: random.Rng) -> Noise { rng.between(-50, 50) + rng.between(-50, 50) }
