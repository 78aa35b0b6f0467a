test "empty space beside the rings isn't a gap" {
  expect find([]).is_empty()
  expect find([0, 0, 0]).is_empty()
  expect find([0, 100, 50, 100, 0]).is_empty()
}

test "a narrow band divides two gaps" {
  found = find([0, 100, 49, 0, 700, 3, 50, 0])
  expect found.map(gap => (gap.inner(), gap.outer())) == [(61_000, 62_000), (62_500, 63_000)]
}

test "no gap is missed" (has_ice: List<Bool>) {
  densities = has_ice[..min(has_ice.size, lane_count)].map(icy => if icy { 50 } else { 49 })
  var expected = List<Gap>()
  for first in 1..densities.size {
    for end in first + 1..densities.size {
      if has_ice[first - 1] and has_ice[end] and not has_ice[first..end].has(true) {
        expected.push(Gap { first, end })
      }
    }
  }

  expect find(densities) == expected
}

// Walks from a dense lane, a `step` at a time, to the faint ring that closes a gap on that side.
fn walk_to_ring(densities: [Int], from: Int, step: Int) -> Int? {
  var lane = from, ring: Int? = none, best = 19
  while (try densities.get(lane)) >= 10 { lane += step }
  while densities.get(lane) is some(density) {
    if density > best { (ring, best) = (lane, density) }
    lane += step
  }

  ring
}

// README.md's rule, done slowly. A gap lies between each two neighbors in the list of sides.
fn expected_gaps(densities: [Int]) -> List<Gap> {
  var sides = List.filled_by(densities.size, lane => lane).filter(lane => densities[lane] >= 50)
  (innermost, outermost) = (sides.first() else return [], sides.last() else return [])
  if walk_to_ring(densities, innermost, -1) is some(ring) { sides.insert(0, ring) }
  if walk_to_ring(densities, outermost, 1) is some(ring) { sides.push(ring) }

  var expected = List<Gap>()
  for at in 1..sides.size {
    (first, end) = (sides[at - 1] + 1, sides[at])
    if first < end { expected.push(Gap { first, end }) }
  }

  expected
}

test "every six lanes have the right gaps, with densities on each side of each limit" {
  levels = [9, 10, 19, 20, 49, 50]
  for number in 0..levels.size.pow(6) {
    densities = List.filled_by(6, lane => levels[number / levels.size.pow(lane) % levels.size])
    expect (densities, find(densities)) == (densities, expected_gaps(densities))
  }
}

type Density = Int where 0 <= it <= 60
type Band = List<Density> where it.size <= 240

test "any disk has the right gaps" (inside: Band, middle: Band, outside: Band) {
  densities = inside.map(density => density % 50)
    + middle.map(density => Int(density))
    + outside.map(density => density % 50)
  expect find(densities) == expected_gaps(densities)
}

test "a touch picks the nearest gap within its reach" {
  (near, far) = (Gap { first: 20, end: 30 }, Gap { first: 36, end: 40 })
  expect touched([near, far], 72_000, 0) == near
  expect touched([near, far], 77_000, 2000) == far
  expect touched([near, far], 82_000, 2000) == far
  expect touched([near, far], 82_001, 2000) is none
  expect touched([], 72_000, 2000) is none
}

test "a touch midway between two gaps picks the inner one" {
  (near, far) = (Gap { first: 20, end: 30 }, Gap { first: 36, end: 40 })
  expect touched([near, far], 76_500, 2000) == near
  expect touched([near, far], 76_501, 2000) == far
}
