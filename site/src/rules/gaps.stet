// Finds the gaps in the rings, from each lane's density.
import ./lanes { Km, Lane, inner_edge, lane_count }

// A lane is thin once it has less than this percentage of the starting disk's density.
const thin_percent = 50

// A faint ring closes a gap if it has `faint_percent`, and lies beyond a lane under `dip_percent`.
const faint_percent = 20
const dip_percent = 10

// The lanes from `first` up to `end`, which isn't one of them.
pub data Gap { first: Lane, end: Lane } where first < end

pub fn Gap.inner(self) -> Km {
  claim result == 60_000 + 500 * @first

  inner_edge(@first)
}

pub fn Gap.outer(self) -> Km {
  claim result == 60_000 + 500 * @end

  inner_edge(@end)
}

// A gap is a run of thin lanes with ice on both sides. So the empty space inside and outside the
// rings isn't one.
pub spec fn is_gap(gap: Gap, densities: [Int]) -> Bool {
  gap.first > 0
    and gap.end < densities.size
    and (has_dense_sides(gap, densities)
      or has_faint_outer_side(gap, densities)
      or has_faint_inner_side(gap, densities))
}

spec fn has_dense_sides(gap: Gap, densities: [Int]) -> Bool {
  densities[gap.first - 1] >= 50
    and densities[gap.end] >= 50
    and every lane in gap.first..gap.end { densities[lane] < 50 }
}

// It begins after the outermost dense lane, and ends at the densest lane beyond the first `dip`.
spec fn has_faint_outer_side(gap: Gap, densities: [Int]) -> Bool {
  ring = densities[gap.end]
  densities[gap.first - 1] >= 50
    and ring >= 20
    and (every lane in gap.first..densities.size { densities[lane] < 50 })
    and (every lane in gap.end..densities.size { densities[lane] <= ring })
    and any dip in gap.first..gap.end {
      densities[dip] < 10
        and (every lane in gap.first..dip { densities[lane] >= 10 })
        and every lane in dip..gap.end { densities[lane] < ring }
    }
}

// The same, going inward from the innermost dense lane.
spec fn has_faint_inner_side(gap: Gap, densities: [Int]) -> Bool {
  ring = densities[gap.first - 1]
  densities[gap.end] >= 50
    and ring >= 20
    and (every lane in 0..gap.end { densities[lane] < 50 })
    and (every lane in 0..gap.first { densities[lane] <= ring })
    and any dip in gap.first..gap.end {
      densities[dip] < 10
        and (every lane in dip + 1..gap.end { densities[lane] >= 10 })
        and every lane in gap.first..=dip { densities[lane] < ring }
    }
}

// Returns the gaps from the planet outward.
pub fn find(densities: [Int]) -> List<Gap> {
  require densities.size <= lane_count
  claim every gap in result { is_gap(gap, densities) }
  claim every gap: Gap {
    if is_gap(gap, densities) { result.has(gap) }
  }

  // No two gaps overlap.
  claim every later in 0..result.size {
    every earlier in 0..later { result[earlier].end < result[later].first }
  }

  // Dense ice is never called a gap, and nor is the space beyond the last of the ice.
  claim every gap in result {
    densities[gap.first - 1] >= 20
      and densities[gap.end] >= 20
      and every lane in gap.first..gap.end { densities[lane] < 50 }
  }

  var found = between_dense_lanes(densities)
  if inside_the_rings(densities) is some(gap) { found.insert(0, gap) }
  if outside_the_rings(densities) is some(gap) { found.push(gap) }
  found
}

fn between_dense_lanes(densities: [Int]) -> List<Gap> {
  require densities.size <= lane_count
  claim every gap: Gap {
    result.has(gap)
      == (gap.first > 0 and gap.end < densities.size and has_dense_sides(gap, densities))
  }

  claim every later in 0..result.size {
    every earlier in 0..later { result[earlier].end < result[later].first }
  }

  var found = List<Gap>(), after_ice = 0
  for lane, density in densities {
    invariant 0 <= after_ice <= lane and (after_ice == 0 or densities[after_ice - 1] >= 50)

    // Every lane since the last icy one is thin, so the next icy one closes a gap.
    invariant every thin in after_ice..lane { densities[thin] < 50 }

    if density < thin_percent { continue }
    if 0 < after_ice < lane { found.push(Gap { first: after_ice, end: lane }) }
    after_ice = lane + 1
  }

  found
}

fn outside_the_rings(densities: [Int]) -> Gap? {
  require densities.size <= lane_count
  claim every gap: Gap {
    (result == gap)
      == (gap.first > 0 and gap.end < densities.size and has_faint_outer_side(gap, densities))
  }

  first = 1 + try densities.find_last_where(density => density >= thin_percent)
  dip = first + try densities[first..].find_where(density => density < dip_percent)
  densest = try densities[dip..].max()
  if densest < faint_percent { return none }
  Gap { first, end: dip + try densities[dip..].find(densest) }
}

fn inside_the_rings(densities: [Int]) -> Gap? {
  require densities.size <= lane_count
  claim every gap: Gap {
    (result == gap)
      == (gap.first > 0 and gap.end < densities.size and has_faint_inner_side(gap, densities))
  }

  end = try densities.find_where(density => density >= thin_percent)
  dip = try densities[..end].find_last_where(density => density < dip_percent)
  densest = try densities[..dip].max()
  if densest < faint_percent { return none }
  Gap { first: 1 + try densities[..dip].find_last_where(density => density == densest), end }
}

fn Gap.distance_to(self, km: Km) -> Int { max(0, max(@inner() - km, km - @outer())) }

// How far a touch is from the nearest part of a gap.
pub spec fn miss(gap: Gap, km: Int) -> Int {
  (inner, outer) = (60_000 + 500 * gap.first, 60_000 + 500 * gap.end)
  if km < inner { inner - km } else if km > outer { km - outer } else { 0 }
}

// The gap that a touch at `km` means. A finger is wider than many gaps, so it may miss by `slack`.
pub fn touched(gaps: [Gap], km: Km, slack: Int) -> Gap? {
  claim match result {
    some(gap) => gaps.has(gap)
      and miss(gap, km) <= slack
      and every other in gaps { miss(gap, km) <= miss(other, km) }
    none => every gap in gaps { miss(gap, km) > slack }
  }

  nearest = try gaps.min_by(gap => gap.distance_to(km))
  if nearest.distance_to(km) <= slack { nearest } else { none }
}
