// Decides which moon, if any, is responsible for a gap.
import ./gaps { Gap }
import ./moon { Moon, Orbit }
import ./names { MoonName }
import ./lanes { Km }

pub type Laps = Int where 1 <= it <= 5

// The ice goes round `ice` times while the moon goes round `moon` times. So 1:1 is the moon's own
// orbit.
pub data Ratio { ice: Laps, moon: Laps }

// The ratios that count as small, from the strongest to the weakest. Those whose numbers differ by
// more than two disturb the ice too little to open a gap.
pub const ratios: [Ratio; _] = [
  Ratio { ice: 1, moon: 1 },
  Ratio { ice: 2, moon: 1 },
  Ratio { ice: 1, moon: 2 },
  Ratio { ice: 3, moon: 2 },
  Ratio { ice: 2, moon: 3 },
  Ratio { ice: 4, moon: 3 },
  Ratio { ice: 3, moon: 4 },
  Ratio { ice: 5, moon: 4 },
  Ratio { ice: 4, moon: 5 },
  Ratio { ice: 5, moon: 3 },
  Ratio { ice: 3, moon: 5 },
  Ratio { ice: 3, moon: 1 },
  Ratio { ice: 1, moon: 3 },
]

// The list leaves none of them out.
claim every ice in 1..=5 {
  every moon in 1..=5 {
    (ice - moon).abs() > 2 or any ratio in ratios { ratio.ice * moon == ratio.moon * ice }
  }
}

pub data Credit { moon: MoonName, ratio: Ratio }

// Kepler's third law, in whatever unit of time makes it exact.
spec fn squared_time_for(laps: Int, km: Int) -> Int { laps * laps * (km * km * km) }

// The moon's laps take at least as long as the ice's do at the gap's inner edge, and no longer than
// they do at its outer edge. So somewhere in the gap, the two take the same time.
spec fn keeps_time(gap: Gap, orbit: Int, ice_laps: Int, moon_laps: Int) -> Bool {
  squared_time_for(ice_laps, gap.inner())
    <= squared_time_for(moon_laps, orbit)
    <= squared_time_for(ice_laps, gap.outer())
}

fn holds(gap: Gap, orbit: Orbit, ratio: Ratio) -> Bool {
  claim result == keeps_time(gap, orbit, ratio.ice, ratio.moon)

  target = orbit.pow(3) * ratio.moon.pow(2)
  gap.inner().pow(3) * ratio.ice.pow(2) <= target <= gap.outer().pow(3) * ratio.ice.pow(2)
}

proof fn cubes_keep_order(a: Km, b: Km) {
  claim if a < b { a * a * a < b * b * b }
}

pub proof fn one_to_one_is_the_orbit_itself(gap: Gap, orbit: Orbit) {
  claim keeps_time(gap, orbit, 1, 1) == (gap.inner() <= orbit <= gap.outer())

  cubes_keep_order(orbit, gap.inner())
  cubes_keep_order(gap.inner(), orbit)
  cubes_keep_order(orbit, gap.outer())
}

// Credits the gap by the strongest ratio that it holds, and to the heaviest moon if several have
// that ratio there. Returns none if the gap is unexplained.
pub fn explain(gap: Gap, moons: [Moon]) -> Credit? {
  claim if result is some(credit) {
    any moon in moons {
      moon.name == credit.moon and keeps_time(gap, moon.orbit, credit.ratio.ice, credit.ratio.moon)
    }
  }

  // A gap is never called unexplained while a moon could explain it.
  claim if result is none {
    every ratio in ratios {
      every moon in moons { not keeps_time(gap, moon.orbit, ratio.ice, ratio.moon) }
    }
  }

  // A distant moon is never blamed while another can be seen inside the gap.
  claim if (any moon in moons { gap.inner() <= moon.orbit <= gap.outer() }) {
    result is some(credit) and credit.ratio == Ratio { ice: 1, moon: 1 }
  }

  prove every moon in moons {
    keeps_time(gap, moon.orbit, 1, 1) == (gap.inner() <= moon.orbit <= gap.outer())
  } by {
    one_to_one_is_the_orbit_itself(gap, moon.orbit)
  }

  for rank, ratio in ratios {
    invariant every stronger in ratios[..rank] {
      every moon in moons { not keeps_time(gap, moon.orbit, stronger.ice, stronger.moon) }
    }

    invariant rank == 0 or every moon in moons { not keeps_time(gap, moon.orbit, 1, 1) }

    suspects = moons.filter(moon => holds(gap, moon.orbit, ratio))
    if suspects.max_by(moon => moon.mass) is some(moon) { return Credit { moon: moon.name, ratio } }
  }

  none
}

// The ratios that are worth marking for a visitor, each with its distance from the planet.
pub fn main_resonances(orbit: Orbit) -> List<(Ratio, Km)> {
  ratios[1..5].filter_map(ratio => {
    km = F64(orbit) * (F64(ratio.moon) / F64(ratio.ice)).pow(2.0 / 3.0)
    (ratio, try Km.of(km.round().to_int_clamped()))
  })
}
