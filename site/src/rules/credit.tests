fn gap_between(inner_km: Int, outer_km: Int) -> Gap {
  Gap { first: (inner_km - 60_000) / 500, end: (outer_km - 60_000) / 500 }
}

fn verdict(inner_km: Int, outer_km: Int, moons: [Moon]) -> (MoonName, Int, Int)? {
  credit = try explain(gap_between(inner_km, outer_km), moons)
  (credit.moon, credit.ratio.ice, credit.ratio.moon)
}

const pan = Moon { name: :pan, orbit: 133_584, mass: 1 }
const mimas = Moon { name: :mimas, orbit: 185_539, mass: 1000 }

test "Saturn's own gaps get the credit that astronomers give them" {
  expect verdict(133_500, 134_000, [mimas, pan]) == some((MoonName.pan, 1, 1))
  expect verdict(116_500, 122_000, [pan, mimas]) == some((MoonName.mimas, 2, 1))
}

test "a near miss stays unexplained" {
  // The 2:1 orbit is at 116,882 km.
  expect verdict(117_000, 122_000, [mimas]) is none
  expect verdict(112_000, 116_500, [mimas]) is none
  expect verdict(61_000, 220_000, []) is none
}

test "an inner moon is credited with a gap outside it" {
  inner = Moon { name: :janus, orbit: 75_000, mass: 700 }
  expect verdict(119_000, 119_500, [inner]) == some((MoonName.janus, 1, 2))
}

test "of two moons in one gap, the heavier is credited" {
  heavier = Moon { name: :atlas, orbit: 134_000, mass: 2 }
  expect verdict(133_500, 134_000, [pan, heavier]) == some((MoonName.atlas, 1, 1))
  expect verdict(133_500, 134_000, [heavier, pan]) == some((MoonName.atlas, 1, 1))
}

// This is the order that README.md gives.
const strongest_first = [
  (1, 1), (2, 1), (1, 2), (3, 2), (2, 3), (4, 3), (3, 4), (5, 4), (4, 5), (5, 3), (3, 5), (3, 1),
  (1, 3),
]

// A moon that makes `laps` while the ice at `km` makes `ice_laps`, if it can have such an orbit.
fn in_time_with(km: Int, ice_laps: Int, laps: Int, name: MoonName, mass: moon.Mass) -> Moon? {
  orbit = F64(km) * (F64(ice_laps) / F64(laps)).pow(2.0 / 3.0)
  Moon { name, orbit: try Orbit.of(orbit.round().to_int_clamped()), mass }
}

test "of all the ratios up to nine laps, just the small ones are credited" {
  for ice in 1..=9 {
    for laps in 1..=9 {
      km = if ice > laps { 72_250 } else { 219_750 }
      suspect = in_time_with(km, ice, laps, :pan, 1) else continue
      small = strongest_first.first_where(((a, b)) => a * laps == b * ice)
      expect verdict(km - 250, km + 250, [suspect]) == small.map(((a, b)) => (MoonName.pan, a, b))
    }
  }
}

test "the stronger ratio is credited, however light its moon is" {
  var pairs = Set<(Int, Int)>()
  for km in [105_250, 125_250, 150_250] {
    for weak, (weak_ice, weak_laps) in strongest_first {
      for strong, (ice, laps) in strongest_first[..weak] {
        light = in_time_with(km, ice, laps, :pan, 1) else continue
        heavy = in_time_with(km, weak_ice, weak_laps, :mimas, 10_000) else continue
        expect verdict(km - 250, km + 250, [heavy, light]) == some((MoonName.pan, ice, laps))
        pairs.add((strong, weak))
      }
    }
  }

  // No two orbits are far enough apart for 3:1 to meet 1:2 or 1:3, or for 2:1 to meet 1:3.
  expect pairs.size == 13 * 12 / 2 - 3
}

test "the main resonances are marked where they fall on the strip" {
  marks = main_resonances(185_539).map(((ratio, km)) => (ratio.ice, ratio.moon, km))
  expect marks == [(2, 1, 116_882), (3, 2, 141_593)]
}
