import ./volcano { term_years }

test "each village starts with thirty households" (seed: u64) {
  for village in Village.all {
    expect founders(seed).count(family => family.village == village) == 30
  }
}

test "a name and a village pick out one family, however many settlers come" (seed: u64) {
  var families = founders(seed)
  for year in 2..=term_years { families.append(settlers(seed, year)) }
  expect families.size == 178
  expect Set.of(families.map(family => (family.name, family.village))).size == 178
}
