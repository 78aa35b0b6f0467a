fn gap_between(inner_km: Int, outer_km: Int) -> Gap {
  Gap { first: (inner_km - 60_000) / 500, end: (outer_km - 60_000) / 500 }
}

fn verdict(inner_km: Int, outer_km: Int, moons: [Moon]) -> (MoonName, Int, Int)? {
  credit = try explain(gap_between(inner_km, outer_km), moons)
  (credit.moon, credit.ratio.ice, credit.ratio.moon)
}

const pan = Moon { name: :pan, orbit: 133_584, mass: 1 }
const mimas = Moon { name: :mimas, orbit: 185_539, mass: 1000 }

test "Saturn's own gaps get the credit that astronomers give them" {
  expect verdict(133_500, 134_000, [mimas, pan]) == some((MoonName.pan, 1, 1))
  expect verdict(116_500, 122_000, [pan, mimas]) == some((MoonName.mimas, 2, 1))
}

test "a near miss stays unexplained" {
  // The 2:1 orbit is at 116,882 km.
  expect verdict(117_000, 122_000, [mimas]) is none
  expect verdict(112_000, 116_500, [mimas]) is none
  expect verdict(61_000, 220_000, []) is none
}

test "an inner moon is credited with a gap outside it" {
  inner = Moon { name: :janus, orbit: 75_000, mass: 700 }
  expect verdict(119_000, 119_500, [inner]) == some((MoonName.janus, 1, 2))
}

test "of two moons in one gap, the heavier is credited" {
  heavier = Moon { name: :atlas, orbit: 134_000, mass: 2 }
  expect verdict(133_500, 134_000, [pan, heavier]) == some((MoonName.atlas, 1, 1))
  expect verdict(133_500, 134_000, [heavier, pan]) == some((MoonName.atlas, 1, 1))
}

test "the main resonances are marked where they fall among the lanes" {
  marks = main_resonances(185_539).map(((ratio, km)) => (ratio.ice, ratio.moon, km))
  expect marks == [(2, 1, 116_882), (3, 2, 141_593)]
}
