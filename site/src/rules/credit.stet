// Decides which moon, if any, is responsible for a gap.
import ./gaps { Gap }
import ./moon { Moon, Orbit }
import ./names { MoonName }
import ./lanes { Km, strip_end_km }

pub type Laps = Int where 1 <= it <= 5

// The ice goes round `ice` times while the moon goes round `moon` times. So 1:1 is the moon's own
// orbit.
pub data Ratio { ice: Laps, moon: Laps }

// The ratios that count as small, from the strongest to the weakest. Those whose numbers differ by
// more than two disturb the ice too little to open a gap.
pub const ratios: [Ratio; _] = [
  Ratio { ice: 1, moon: 1 },
  Ratio { ice: 2, moon: 1 },
  Ratio { ice: 1, moon: 2 },
  Ratio { ice: 3, moon: 2 },
  Ratio { ice: 2, moon: 3 },
  Ratio { ice: 4, moon: 3 },
  Ratio { ice: 3, moon: 4 },
  Ratio { ice: 5, moon: 4 },
  Ratio { ice: 4, moon: 5 },
  Ratio { ice: 5, moon: 3 },
  Ratio { ice: 3, moon: 5 },
  Ratio { ice: 3, moon: 1 },
  Ratio { ice: 1, moon: 3 },
]

type Rank = Int where 0 <= it < ratios.size

claim every ratio in ratios { is_small(ratio) }
claim every rank in 1..ratios.size { is_stronger(ratios[rank - 1], ratios[rank]) }

// The list leaves none of them out.
claim every ice in 1..=5 {
  every moon in 1..=5 {
    (ice - moon).abs() > 2 or any ratio in ratios { ratio.ice * moon == ratio.moon * ice }
  }
}

spec fn is_small(ratio: Ratio) -> Bool {
  1 <= ratio.ice <= 5 and 1 <= ratio.moon <= 5 and (ratio.ice - ratio.moon).abs() <= 2
}

// The less its numbers differ, the stronger a ratio is. Of those that differ by one, the simplest
// comes first, and of those that differ by two, the nearest to the moon. Of two that mirror each
// other, the one inside the moon's orbit comes first.
spec fn is_stronger(a: Ratio, b: Ratio) -> Bool {
  (a_apart, b_apart) = ((a.ice - a.moon).abs(), (b.ice - b.moon).abs())
  if a_apart != b_apart { return a_apart < b_apart }

  (a_laps, b_laps) = (a.ice + a.moon, b.ice + b.moon)
  if a_laps == b_laps { return a.ice > b.ice }
  if a_apart == 2 { a_laps > b_laps } else { a_laps < b_laps }
}

pub data Credit { moon: MoonName, ratio: Ratio }

// Kepler's third law, in whatever unit of time makes it exact.
spec fn squared_time_for(laps: Int, km: Int) -> Int { laps * laps * (km * km * km) }

// The moon's laps take at least as long as the ice's do at the gap's inner edge, and no longer than
// they do at its outer edge. So somewhere in the gap, the two take the same time.
spec fn keeps_time(gap: Gap, orbit: Int, ice_laps: Int, moon_laps: Int) -> Bool {
  squared_time_for(ice_laps, gap.inner())
    <= squared_time_for(moon_laps, orbit)
    <= squared_time_for(ice_laps, gap.outer())
}

spec fn qualifies(moon: Moon, gap: Gap, ratio: Ratio) -> Bool {
  is_small(ratio) and keeps_time(gap, moon.orbit, ratio.ice, ratio.moon)
}

// The whole rule, which says nothing of `ratios`, so that a slip in that list can't change it.
pub spec fn is_fair(verdict: Credit?, gap: Gap, moons: [Moon]) -> Bool {
  match verdict {
    // A gap is never called unexplained while a moon could explain it.
    none => every moon in moons {
      every ratio: Ratio { not qualifies(moon, gap, ratio) }
    }
    some(credit) => any moon in moons {
      moon.name == credit.moon
        and qualifies(moon, gap, credit.ratio)
        and not has_stronger_ratio(moon, gap, credit.ratio)
        and every rival in moons { not has_better_case(rival, moon, gap, credit.ratio) }
    }
  }
}

spec fn is_inside(moon: Moon, gap: Gap) -> Bool { gap.inner() <= moon.orbit <= gap.outer() }

spec fn has_stronger_ratio(moon: Moon, gap: Gap, ratio: Ratio) -> Bool {
  any other: Ratio { qualifies(moon, gap, other) and is_stronger(other, ratio) }
}

// A moon that has no small ratio in the gap has no weight.
spec fn weight(moon: Moon, gap: Gap) -> Int {
  if (any ratio: Ratio {
    qualifies(moon, gap, ratio) and (ratio.ice - ratio.moon).abs() == 1
  }) {
    return 10 * moon.mass
  }

  if (any ratio: Ratio { qualifies(moon, gap, ratio) }) { moon.mass } else { 0 }
}

spec fn has_better_case(rival: Moon, moon: Moon, gap: Gap, ratio: Ratio) -> Bool {
  if is_inside(moon, gap) { return is_inside(rival, gap) and rival.mass > moon.mass }

  is_inside(rival, gap)
    or weight(rival, gap) > weight(moon, gap)
    or (weight(rival, gap) == weight(moon, gap) and has_stronger_ratio(rival, gap, ratio))
}

fn holds(gap: Gap, orbit: Orbit, ratio: Ratio) -> Bool {
  claim result == keeps_time(gap, orbit, ratio.ice, ratio.moon)

  target = orbit.pow(3) * ratio.moon.pow(2)
  gap.inner().pow(3) * ratio.ice.pow(2) <= target <= gap.outer().pow(3) * ratio.ice.pow(2)
}

proof fn cubes_keep_order(a: Km, b: Km) {
  claim if a < b { a * a * a < b * b * b }
}

pub proof fn one_to_one_is_the_orbit_itself(gap: Gap, orbit: Orbit) {
  claim keeps_time(gap, orbit, 1, 1) == (gap.inner() <= orbit <= gap.outer())

  cubes_keep_order(orbit, gap.inner())
  cubes_keep_order(gap.inner(), orbit)
  cubes_keep_order(orbit, gap.outer())
}

proof fn nothing_stronger_is_left(moon: Moon, gap: Gap, rank: Int) {
  require 0 <= rank < ratios.size
  require every tried in ratios[..rank] { not keeps_time(gap, moon.orbit, tried.ice, tried.moon) }
  claim every other: Ratio {
    not (qualifies(moon, gap, other) and is_stronger(other, ratios[rank]))
  }
}

// A moon that qualifies. `rank` is the place in `ratios` of the strongest that it has in the gap.
data Suspect { moon: Moon, rank: Rank }

fn Suspect.of(moon: Moon, gap: Gap) -> Suspect? {
  claim match result {
    none => every ratio: Ratio { not qualifies(moon, gap, ratio) }
    some(suspect) => identical(suspect.moon, moon)
      and qualifies(moon, gap, ratios[suspect.rank])
      and not has_stronger_ratio(moon, gap, ratios[suspect.rank])
      and is_inside(moon, gap) == (suspect.rank == 0)
      and suspect.weighs() == if suspect.rank == 0 { moon.mass } else { weight(moon, gap) }
  }

  proof one_to_one_is_the_orbit_itself(gap, moon.orbit)
  rank = try ratios.find_where(ratio => holds(gap, moon.orbit, ratio))
  proof nothing_stronger_is_left(moon, gap, rank)
  Suspect { moon, rank }
}

fn Suspect.weighs(self) -> Int {
  Ratio { ice, moon } = ratios[@rank]
  if (ice - moon).abs() == 1 { 10 * @moon.mass } else { @moon.mass }
}

// Credits the heaviest moon that's inside the gap, or else the one with the greatest weight, or of
// equal weights the one with the strongest ratio. Returns none if the gap is unexplained.
pub fn explain(gap: Gap, moons: [Moon]) -> Credit? {
  claim is_fair(result, gap, moons)

  // A distant moon is never blamed while another can be seen inside the gap.
  claim if (any moon in moons { gap.inner() <= moon.orbit <= gap.outer() }) {
    result is some(credit) and credit.ratio == Ratio { ice: 1, moon: 1 }
  }

  // From outside the gap, a speck is never blamed ahead of a moon that's over ten times as heavy.
  claim if result is some(credit) {
    any moon in moons {
      moon.name == credit.moon
        and (is_inside(moon, gap) or every rival in moons {
          every ratio: Ratio {
            not qualifies(rival, gap, ratio) or rival.mass <= 10 * moon.mass
          }
        })
    }
  }

  prove every moon in moons {
    keeps_time(gap, moon.orbit, 1, 1) == (gap.inner() <= moon.orbit <= gap.outer())
  } by {
    one_to_one_is_the_orbit_itself(gap, moon.orbit)
  }

  suspects = moons.filter_map(moon => Suspect.of(moon, gap))
  best = try suspects.max_by(suspect => (suspect.rank == 0, suspect.weighs(), -suspect.rank))
  Credit { moon: best.moon.name, ratio: ratios[best.rank] }
}

// The ratios that are worth marking for a visitor, each with its distance from the planet.
pub fn main_resonances(orbit: Orbit) -> List<(Ratio, Km)> {
  ratios[1..5].filter_map(ratio => {
    km = F64(orbit) * (F64(ratio.moon) / F64(ratio.ice)).pow(2.0 / 3.0)
    if km > F64(strip_end_km) { return none }
    (ratio, try Km.of(km.round().to_int_clamped()))
  })
}
