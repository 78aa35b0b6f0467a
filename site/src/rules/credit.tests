import random

fn gap_between(inner_km: Int, outer_km: Int) -> Gap {
  Gap { first: (inner_km - 60_000) / 500, end: (outer_km - 60_000) / 500 }
}

fn verdict(inner_km: Int, outer_km: Int, moons: [Moon]) -> (MoonName, Int, Int)? {
  credit = try explain(gap_between(inner_km, outer_km), moons)
  (credit.moon, credit.ratio.ice, credit.ratio.moon)
}

const pan = Moon { name: :pan, orbit: 133_584, mass: 1 }
const mimas = Moon { name: :mimas, orbit: 185_539, mass: 1000 }

test "Saturn's own gaps get the credit that astronomers give them" {
  expect verdict(133_500, 134_000, [mimas, pan]) == some((MoonName.pan, 1, 1))
  expect verdict(116_500, 122_000, [pan, mimas]) == some((MoonName.mimas, 2, 1))
}

test "a near miss stays unexplained" {
  // The 2:1 orbit is at 116,882 km.
  expect verdict(117_000, 122_000, [mimas]) is none
  expect verdict(112_000, 116_500, [mimas]) is none
  expect verdict(61_000, 220_000, []) is none
}

test "an inner moon is credited with a gap outside it" {
  inner = Moon { name: :janus, orbit: 75_000, mass: 700 }
  expect verdict(119_000, 119_500, [inner]) == some((MoonName.janus, 1, 2))
}

test "of two moons in one gap, the heavier is credited" {
  heavier = Moon { name: :atlas, orbit: 134_000, mass: 2 }
  expect verdict(133_500, 134_000, [pan, heavier]) == some((MoonName.atlas, 1, 1))
  expect verdict(133_500, 134_000, [heavier, pan]) == some((MoonName.atlas, 1, 1))
}

// This is the order that README.md gives.
const strongest_first = [
  (1, 1), (2, 1), (1, 2), (3, 2), (2, 3), (4, 3), (3, 4), (5, 4), (4, 5), (5, 3), (3, 5), (3, 1),
  (1, 3),
]

// A moon that makes `laps` while the ice at `km` makes `ice_laps`, if it can have such an orbit.
fn in_time_with(km: Int, ice_laps: Int, laps: Int, name: MoonName, mass: moon.Mass) -> Moon? {
  orbit = F64(km) * (F64(ice_laps) / F64(laps)).pow(2.0 / 3.0)
  Moon { name, orbit: try Orbit.of(orbit.round().to_int_clamped()), mass }
}

test "of all the ratios up to nine laps, just the small ones are credited" {
  for ice in 1..=9 {
    for laps in 1..=9 {
      km = if ice > laps { 72_250 } else { 219_750 }
      suspect = in_time_with(km, ice, laps, :pan, 1) else continue
      small = strongest_first.first_where(((a, b)) => a * laps == b * ice)
      expect verdict(km - 250, km + 250, [suspect]) == small.map(((a, b)) => (MoonName.pan, a, b))
    }
  }
}

fn mass_that_weighs_100(ice: Int, laps: Int) -> moon.Mass {
  if (ice - laps).abs() == 1 { 10 } else { 100 }
}

test "the stronger ratio is credited, until a moon with a weaker one outweighs it" {
  var pairs = Set<(Int, Int)>()
  for km in [105_250, 125_250, 150_250] {
    for weak, (weak_ice, weak_laps) in strongest_first {
      for strong, (ice, laps) in strongest_first[..weak] {
        first = in_time_with(km, ice, laps, :pan, mass_that_weighs_100(ice, laps)) else continue
        mass = mass_that_weighs_100(weak_ice, weak_laps)
        rival = in_time_with(km, weak_ice, weak_laps, :mimas, mass) else continue
        by_first = (MoonName.pan, ice, laps)
        by_rival = (MoonName.mimas, weak_ice, weak_laps)
        expect verdict(km - 250, km + 250, [rival, first]) == by_first

        // Nothing outweighs a moon that's inside the gap.
        for moons in [
          [first, Moon { ..rival, mass: mass + 1 }],
          [Moon { ..rival, mass: 10_000 }, Moon { ..first, mass: 1 }],
        ] {
          expect verdict(km - 250, km + 250, moons) == if ice == laps { by_first } else { by_rival }
        }

        pairs.add((strong, weak))
      }
    }
  }

  // No two orbits are far enough apart for 3:1 to meet 1:2 or 1:3, or for 2:1 to meet 1:3.
  expect pairs.size == 13 * 12 / 2 - 3
}

// README.md's rule, done slowly. Of moons that are equal in every way, the first is credited.
fn expected_verdict(inner_km: Int, outer_km: Int, moons: [Moon]) -> (MoonName, Int, Int)? {
  var best: (MoonName, Int, Int)? = none, best_weight = 0
  for (ice, laps) in strongest_first {
    for suspect in moons {
      time = laps.pow(2) * suspect.orbit.pow(3)
      if time < ice.pow(2) * inner_km.pow(3) or time > ice.pow(2) * outer_km.pow(3) { continue }
      weighs = suspect.mass * if (ice - laps).abs() == 1 { 10 } else { 1 }
      if weighs > best_weight { (best, best_weight) = ((suspect.name, ice, laps), weighs) }
    }

    if ice == laps and best is not none { break }
  }

  best
}

// Wide gaps hold several ratios of one moon, and these masses often tie.
test "the right moon and ratio are credited, among any moons" (seed: u32) {
  var rng = random.new(seed)
  for _ in 0..50 {
    inner_km = 61_000 + 500 * rng.below(400)
    outer_km = inner_km + 500 * (1 + rng.below(60))
    moons = List.filled_by(rng.below(9), at => Moon {
      name: MoonName.all[at],
      orbit: 72_000 + 100 * rng.below(1481),
      mass: [1, 9, 10, 11, 100, 10_000][rng.below(6)],
    })

    expect verdict(inner_km, outer_km, moons) == expected_verdict(inner_km, outer_km, moons)
  }
}

test "the main resonances are marked where they fall on the strip" {
  marks = main_resonances(185_539).map(((ratio, km)) => (ratio.ice, ratio.moon, km))
  expect marks == [(2, 1, 116_882), (3, 2, 141_593)]
}
