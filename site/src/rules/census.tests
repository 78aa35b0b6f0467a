fn census_with(groups: [(Place, Size)]) -> Census {
  Census.of(groups.flat_map(((place, count)) => List.filled(count, place.code())))
}

test "each chunk is counted where it is" {
  census = census_with([
    (:in_lane(0), 475),
    (:in_lane(120), 950),
    (:on_moon(:pan), 30),
    (:on_moon(:tethys), 400),
    (:fallen, 7),
    (:escaped, 11),
    (:astray, 98_127),
  ])

  expect census.in_rings() == 99_552
  expect (census.on_moons(), census.fallen, census.escaped) == (430, 7, 11)
  expect MoonName.all.map(name => census.on_moon(name)) == [30, 0, 0, 0, 0, 0, 0, 400]
  expect census.densities()[0] == 199
  expect census.densities()[119..122] == [0, 200, 0]
}
