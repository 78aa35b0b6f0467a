const mimas = Moon { name: :mimas, orbit: 185_500, mass: 1000 }

// The disk has a gap from 116,000 to 120,000 km.
fn words_at(km: Int, moons: [Moon]) -> Text {
  densities = List.filled_by(336, lane => if lane is 48..=111 | 120..=239 { 90 } else { 0 })
  found = Finding.at(km, 1000, densities, moons)
  "{found.headline()} {found.reason()}"
}

test "a gap is explained by its ratio" {
  expect words_at(120_900, [mimas])
    == "Probably Mimas. In the gap from 116,000 to 120,000 km, ice goes round twice while Mimas goes round once."
}

test "a gap is explained by the moon that's in it" {
  expect words_at(117_000, [mimas, Moon { name: :pan, orbit: 119_000, mass: 1 }])
    == "Probably Pan. In the gap from 116,000 to 120,000 km, Pan has its own orbit."
}

test "a moon just outside a gap doesn't explain it" {
  expect words_at(117_000, [Moon { ..mimas, orbit: 120_100 }])
    == "Unexplained. In the gap from 116,000 to 120,000 km, no orbit keeps time with a moon's."
}

test "ice isn't a gap, even where it keeps time with a moon" {
  expect words_at(141_600, [mimas]) == "No gap here. This ice is 90% as dense as the starting disk."
}

test "the planet and open space aren't gaps, even at a moon's orbit" {
  km = each(0, 60_000, 185_500, 228_000, 900_000)
  expect words_at(km, [mimas]) == "No gap here. A gap has ice on both sides."
}
