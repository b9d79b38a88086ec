import ./volcano { Magma, Noises }

fn week_with(noise: Noise) -> Week {
  Week {
    magma: Magma { depth: 1000, gas: 60, swelling: 50, bearing: 350 },
    noises: Noises { depth: noise, gas: noise, swelling: noise, bearing: noise },
    shaking: :strong,
  }
}

test margins {
  0   => Margins { depth: 4500, gas: 70, swelling: 70, bearing: 180 }
  300 => Margins { depth: 2250, gas: 35, swelling: 35, bearing: 90 }
  900 => Margins { depth: 1125, gas: 18, swelling: 18, bearing: 45 }
}

test "without noise, a reading is the truth" {
  reading = measure(week_with(0), each(0, 300, 5000))
  expect (reading.depth.value, reading.gas.value) == (1000, 60)
  expect (reading.swelling.value, reading.bearing.value) == (50, 350)
}

test "the worst noise is off by the whole margin, and a bearing wraps around north" {
  expect measure(week_with(100), 300) == Reading {
    depth: Estimate { value: 3250, margin: 2250 },
    gas: Estimate { value: 95, margin: 35 },
    swelling: Estimate { value: 85, margin: 35 },
    bearing: Estimate { value: 80, margin: 90 },
  }
}

test "magma is never measured above the ground" {
  expect measure(week_with(-100), 300).depth.value == 0
}
