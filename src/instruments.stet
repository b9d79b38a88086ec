// Turns the hidden magma into the noisy numbers that the mayor sees.
import ./volcano { Bearing, Noise, Week }

// An instrument's answer. The truth is never more than `margin` from `value`.
pub data Estimate { value: Size, margin: Size }

pub data Reading { depth: Estimate, gas: Estimate, swelling: Estimate, bearing: Estimate }

pub data Margins { depth: Size, gas: Size, swelling: Size, bearing: Size }

// The margins of error of instruments that are worth this many crowns.
pub fn margins(worth: Size) -> Margins {
  Margins {
    depth: narrowed(4500, worth),
    gas: narrowed(70, worth),
    swelling: narrowed(70, worth),
    bearing: narrowed(180, worth),
  }
}

// The first 300 crowns halve a margin, and it takes 600 more to halve it again.
fn narrowed(widest: Size, worth: Size) -> Size { (widest * 300).ceil_div(300 + worth) }

pub proof fn money_never_widens_a_margin(less: Size, more: Size) {
  require less <= more
  claim margins(more).depth <= margins(less).depth
  claim margins(more).gas <= margins(less).gas
  claim margins(more).swelling <= margins(less).swelling
  claim margins(more).bearing <= margins(less).bearing
}

pub fn measure(week: Week, worth: Size) -> Reading {
  claim (result.depth.value - week.magma.depth).abs() <= result.depth.margin
  claim (result.gas.value - week.magma.gas).abs() <= result.gas.margin
  claim (result.swelling.value - week.magma.swelling).abs() <= result.swelling.margin
  claim degrees_apart(result.bearing.value, week.magma.bearing) <= result.bearing.margin

  // Each is the truth plus that week's noise, however good the instruments are.
  claim is_noisy(result.depth, week.magma.depth, week.noises.depth)
  claim is_noisy(result.gas, week.magma.gas, week.noises.gas)
  claim is_noisy(result.swelling, week.magma.swelling, week.noises.swelling)
  claim (result.bearing.value - week.magma.bearing - error_of(result.bearing, week.noises.bearing))
      % 360
    == 0

  // The margins are the ones that the budget promised.
  spec promised = margins(worth)
  claim result.depth.margin == promised.depth and result.gas.margin == promised.gas
  claim result.swelling.margin == promised.swelling and result.bearing.margin == promised.bearing

  margin = margins(worth)
  Reading {
    depth: estimate(week.magma.depth, week.noises.depth, margin.depth),
    gas: estimate(week.magma.gas, week.noises.gas, margin.gas),
    swelling: estimate(week.magma.swelling, week.noises.swelling, margin.swelling),
    bearing: estimate_bearing(week.magma.bearing, week.noises.bearing, margin.bearing),
  }
}

// A dial stops at zero.
fn estimate(truth: Size, noise: Noise, margin: Size) -> Estimate {
  Estimate { value: max(truth + margin * noise / 100, 0), margin }
}

fn estimate_bearing(truth: Bearing, noise: Noise, margin: Size) -> Estimate {
  Estimate { value: (truth + margin * noise / 100).floor_mod(360), margin }
}

spec fn degrees_apart(a: Int, b: Int) -> Int { min((a - b).abs(), 360 - (a - b).abs()) }

spec fn error_of(shown: Estimate, noise: Int) -> Int { shown.margin * noise / 100 }

spec fn is_noisy(shown: Estimate, truth: Int, noise: Int) -> Bool {
  shown.value == max(truth + error_of(shown, noise), 0)
}
