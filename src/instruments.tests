import ./volcano { Magma, Noises }

fn week_with(noise: Noise) -> Week {
  Week {
    magma: Magma { depth: 1000, gas: 60, swelling: 50, bearing: 350 },
    noises: Noises { depth: noise, gas: noise, swelling: noise, bearing: noise },
    shaking: :strong,
  }
}

test margins {
  0    => Margins { depth: 3000, gas: 45, swelling: 45, bearing: 170 }
  600  => Margins { depth: 1500, gas: 23, swelling: 23, bearing: 85 }
  1800 => Margins { depth: 750, gas: 12, swelling: 12, bearing: 43 }
}

test "without noise, a reading is the truth" {
  reading = measure(week_with(0), each(0, 600, 5000))
  expect (reading.depth.value, reading.gas.value) == (1000, 60)
  expect (reading.swelling.value, reading.bearing.value) == (50, 350)
}

test "the worst noise is off by the whole margin, and a bearing wraps around north" {
  expect measure(week_with(100), 600) == Reading {
    depth: Estimate { value: 2500, margin: 1500 },
    gas: Estimate { value: 83, margin: 23 },
    swelling: Estimate { value: 73, margin: 23 },
    bearing: Estimate { value: 75, margin: 85 },
  }
}

test "magma is never measured above the ground" {
  expect measure(week_with(-100), 600).depth.value == 0
}
