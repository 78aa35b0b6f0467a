// Decides which moon another would merge with, and what the two would become.
import ./moon { Mass, Moon, Orbit }
import ./names { MoonName }

// The `merged` moon has the name of one of the two, and the other is `gone`.
pub data Merger { gone: MoonName, merged: Moon }

pub fn Merger.involves(self, name: MoonName?) -> Bool {
  // The claims about every other moon rest on this.
  claim result == any one in [@gone, @merged.name] { name == one }

  name == @gone or name == @merged.name
}

spec fn comes_before(a: Moon, b: Moon, km: Int) -> Bool {
  (to_a, to_b) = ((a.orbit - km).abs(), (b.orbit - km).abs())
  to_a < to_b or (to_a == to_b and a.orbit < b.orbit)
}

// No other moon is nearer, or as near and farther in, or in the same orbit and listed earlier.
pub spec fn is_neighbor(at: Int, selected: Moon, moons: [Moon]) -> Bool {
  0 <= at < moons.size and moons[at].name != selected.name and every place, other in moons {
    other.name == selected.name
      or comes_before(moons[at], other, selected.orbit)
      or (other.orbit == moons[at].orbit and at <= place)
  }
}

pub fn neighbor_of(selected: Moon, moons: [Moon]) -> Moon? {
  claim (result is none) == every moon in moons { moon.name == selected.name }
  claim if result is some(found) {
    any at, moon in moons { identical(moon, found) and is_neighbor(at, selected, moons) }
  }

  others = moons.filter(moon => moon.name != selected.name)
  others.min_by(moon => ((moon.orbit - selected.orbit).abs(), moon.orbit))
}

// The average, weighted by mass, is less than 50 km farther out than this, and at most 50 km in.
spec fn is_rounded_average(km: Int, a: Moon, b: Moon) -> Bool {
  (weighted, mass) = (a.orbit * a.mass + b.orbit * b.mass, a.mass + b.mass)
  km % 100 == 0 and (km - 50) * mass <= weighted < (km + 50) * mass
}

pub spec fn is_merger_of(merger: Merger, selected: Moon, other: Moon) -> Bool {
  Merger { gone, merged } = merger
  (heavier, lighter) = if other.mass > selected.mass {
    (other, selected)
  } else {
    (selected, other)
  }

  gone == lighter.name
    and merged.name == heavier.name
    and identical(merged.angle, heavier.angle)
    and merged.mass == selected.mass + other.mass
    and (selected.orbit <= merged.orbit <= other.orbit
      or other.orbit <= merged.orbit <= selected.orbit)
    and if selected.orbit % 100 == 0 and other.orbit % 100 == 0 {
      is_rounded_average(merged.orbit, selected, other)
    }
}

// It's none if the two are too heavy to merge.
pub fn Merger.of(selected: Moon, other: Moon) -> Merger? {
  claim (result is none) == (selected.mass + other.mass > 10_000)
  claim if result is some(merger) { is_merger_of(merger, selected, other) }

  mass = try Mass.of(selected.mass + other.mass)
  (kept, gone) = if selected.mass >= other.mass { (selected, other) } else { (other, selected) }
  Merger { gone: gone.name, merged: Moon { ..kept, mass, orbit: joint_orbit(kept, gone) } }
}

fn joint_orbit(a: Moon, b: Moon) -> Orbit {
  mass = Int(a.mass) + b.mass
  hundreds = (a.orbit * a.mass + b.orbit * b.mass + 50 * mass) / (100 * mass)

  // Rounding alone could leave both orbits behind, if one of them isn't a whole hundred.
  (100 * hundreds).clamp(min(a.orbit, b.orbit), max(a.orbit, b.orbit))
}
