// What a touch finds in the rings, and how that's put to the visitor.
import ./rules/credit { Credit, Laps }
import ./rules/gaps { Gap }
import ./rules/lanes { Km, lane_km, planet_km }
import ./rules/moon { Moon }

pub type Finding = gap(Gap, Credit?) | ice(percent: Int) | space

// `slack` is how many kilometers the touch may have missed a gap by.
pub fn Finding.at(km: Int, slack: Int, densities: [Int], moons: [Moon]) -> Finding {
  // A touch finds the nearest real gap within its reach, and the credit is for that same gap.
  claim if result is :gap(gap, verdict) {
    gaps.is_gap(gap, densities)
      and gaps.miss(gap, km) <= slack
      and credit.is_fair(verdict, gap, moons)
  }

  claim if result is :gap(gap, _) {
    every other: Gap {
      if gaps.is_gap(other, densities) { gaps.miss(gap, km) <= gaps.miss(other, km) }
    }
  }

  // The visitor is never told that there's no gap where there is one.
  claim if result is not :gap(_, _) and 60_000 <= km <= 420_000 {
    every gap: Gap {
      if gaps.is_gap(gap, densities) { gaps.miss(gap, km) > slack }
    }
  }

  // Anywhere else, she's told the density of the lane that she touched, if it has any ice.
  spec percent = if km >= 60_000 { densities.get((km - 60_000) / 500) else 0 } else { 0 }
  claim if result is :ice(told) { told == percent and told > 0 }
  claim if result is :space and km <= 420_000 { percent <= 0 }

  distance = Km.of(km) else return :space
  if gaps.touched(gaps.find(densities), distance, slack) is some(gap) {
    return :gap(gap, credit.explain(gap, moons))
  }

  density = densities.get((distance - planet_km) / lane_km) else return :space
  if density > 0 { :ice(density) } else { :space }
}

pub fn Finding.headline(self) -> Text {
  match self {
    :gap(_, some(found)) => "Probably {found.moon.title}."
    :gap(_, none) => "Unexplained."
    :ice(_) | :space => "No gap here."
  }
}

pub fn Finding.reason(self) -> Text {
  match self {
    :gap(gap, found) => {
      span = "{gap.inner().with_commas()} to {gap.outer().with_commas()} km"
      if found is some(credit) and credit.ratio.ice == credit.ratio.moon {
        return "{credit.moon.title} orbits inside the gap from {span}."
      }

      "In the gap from {span}, {evidence(found)}."
    }
    :ice(percent) => "This ice is {percent}% as dense as the starting disk."
    :space => "A gap has ice on both sides."
  }
}

fn evidence(found: Credit?) -> Text {
  Credit { moon, ratio } =
    found else return "no orbit keeps time with a moon's in a small ratio, such as 2:1 or 5:3"
  "ice goes round {times(ratio.ice)} while {moon.title} goes round {times(ratio.moon)}"
}

table times(laps: Laps) -> Str {
  1 => "once"
  2 => "twice"
  3 => "three times"
  4 => "four times"
  5 => "five times"
}
