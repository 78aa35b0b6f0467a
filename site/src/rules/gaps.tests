test "empty space beside the rings isn't a gap" {
  expect find([]).is_empty()
  expect find([0, 0, 0]).is_empty()
  expect find([0, 100, 50, 100, 0]).is_empty()
}

test "a narrow band divides two gaps" {
  found = find([0, 100, 49, 0, 700, 3, 50, 0])
  expect found.map(gap => (gap.inner(), gap.outer())) == [(61_000, 62_000), (62_500, 63_000)]
}

test "no gap is missed" (has_ice: List<Bool>) {
  densities = has_ice[..min(has_ice.size, lane_count)].map(icy => if icy { 50 } else { 49 })
  var expected = List<Gap>()
  for first in 1..densities.size {
    for end in first + 1..densities.size {
      if has_ice[first - 1] and has_ice[end] and not has_ice[first..end].has(true) {
        expected.push(Gap { first, end })
      }
    }
  }

  expect find(densities) == expected
}

test "a touch picks the nearest gap within its reach" {
  (near, far) = (Gap { first: 20, end: 30 }, Gap { first: 36, end: 40 })
  expect touched([near, far], 72_000, 0) == near
  expect touched([near, far], 77_000, 2000) == far
  expect touched([near, far], 82_000, 2000) == far
  expect touched([near, far], 82_001, 2000) is none
  expect touched([], 72_000, 2000) is none
}

test "a touch midway between two gaps picks the inner one" {
  (near, far) = (Gap { first: 20, end: 30 }, Gap { first: 36, end: 40 })
  expect touched([near, far], 76_500, 2000) == near
  expect touched([near, far], 76_501, 2000) == far
}
