import ./rules/names

const mimas = Moon { name: :mimas, orbit: 185_500, mass: 1000 }

// Each band has its inner edge, its outer edge and its density, and covers those before it.
fn rings_of(bands: [(Int, Int, Int)]) -> List<Int> {
  List.filled_by(720, lane => {
    band = bands.last_where(((inner, outer, _)) => inner <= 60_000 + lane * 500 < outer)
    band.map(((_, _, density)) => density) else 0
  })
}

fn answer(km: Int, densities: [Int], moons: [Moon], slack: Int = 0) -> Text {
  found = Finding.at(km, slack, densities, moons)
  "{found.headline()} {found.reason()}"
}

// The disk has a gap from 116,000 to 120,000 km, and a touch may miss it by 1,000.
fn answer_by_gap(km: Int, moons: [Moon]) -> Text {
  answer(km, rings_of([(84_000, 116_000, 90), (120_000, 180_000, 90)]), moons, slack: 1000)
}

test "a gap is explained by its ratio" {
  expect answer_by_gap(120_900, [mimas])
    == "Probably Mimas. In the gap from 116,000 to 120,000 km, ice goes round twice while Mimas goes round once."
}

// What the visitor is told of a gap that's 1,000 km wide, with its middle at `km`.
fn evidence_at(km: Int, orbit: moon.Orbit) -> Text {
  densities =
    List.filled_by(720, lane => if 60_000 + lane * 500 - km is -500 | 0 { 0 } else { 100 })
  reason = Finding.at(km, 0, densities, [Moon { ..mimas, orbit }]).reason()
  reason.cut_text(" km, ").1 else reason
}

// Each moon's orbit comes from Kepler's third law.
test evidence_at {
  100_000, 100_000 => "Mimas orbits inside the gap from 99,500 to 100,500 km."
  100_000, 158_700 => "ice goes round twice while Mimas goes round once."
  160_000, 100_800 => "ice goes round once while Mimas goes round twice."
  100_000, 131_000 => "ice goes round three times while Mimas goes round twice."
  160_000, 122_100 => "ice goes round twice while Mimas goes round three times."
  100_000, 121_100 => "ice goes round four times while Mimas goes round three times."
  160_000, 132_100 => "ice goes round three times while Mimas goes round four times."
  100_000, 116_000 => "ice goes round five times while Mimas goes round four times."
  160_000, 137_900 => "ice goes round four times while Mimas goes round five times."
  100_000, 140_600 => "ice goes round five times while Mimas goes round three times."
  160_000, 113_800 => "ice goes round three times while Mimas goes round five times."
  100_000, 208_000 => "ice goes round three times while Mimas goes round once."
  160_000, 76_900  => "ice goes round once while Mimas goes round three times."
  // These are 5:2 and 2:5, which aren't small.
  100_000, 184_200 => "no orbit keeps time with a moon's in a small ratio, such as 2:1 or 5:3."
  160_000, 86_900  => "no orbit keeps time with a moon's in a small ratio, such as 2:1 or 5:3."
}

// What's said of a gap in which the ice makes `ice` laps to the moon's `laps`, if there can be one.
fn evidence_in_time(ice: Int, laps: Int) -> Text? {
  km = if ice > laps { 100_000 } else { 200_000 }
  orbit = F64(km) * (F64(ice) / F64(laps)).pow(2.0 / 3.0)
  evidence_at(km, try moon.Orbit.of(orbit.round().to_int_clamped()))
}

test "ice that keeps time with a moon is never said not to, unless the words limit the ratio" {
  var examples = Set<Text>()
  for ice in 1..=9 {
    for laps in 1..=9 {
      words = evidence_in_time(ice, laps) else continue
      if words.contains("Mimas") { continue }
      expect words.contains("in a small ratio")
      for word in words.replace(".", "").words() {
        if word.has(':') { examples.add(word) }
      }
    }
  }

  // Each ratio that's given as an example of a small one would have been credited.
  expect not examples.is_empty()
  for example in examples {
    [ice, laps] = example.split(':').list().filter_map(n => n.to_int()) else panic("not a ratio")
    expect (evidence_in_time(ice, laps) else "").contains("while Mimas goes round")
  }
}

test "the visitor is told the name of the moon that was credited" {
  for name in names.MoonName.all {
    expect answer_by_gap(117_000, [Moon { name, orbit: 119_000, mass: 1 }]).lower_ascii()
      == "probably {name.name}. {name.name} orbits inside the gap from 116,000 to 120,000 km."
  }
}

test "a gap is explained by the moon that's in it" {
  expect answer_by_gap(117_000, [mimas, Moon { name: :pan, orbit: 119_000, mass: 1 }])
    == "Probably Pan. Pan orbits inside the gap from 116,000 to 120,000 km."
}

test "a moon just outside a gap doesn't explain it" {
  expect answer_by_gap(117_000, [Moon { ..mimas, orbit: 120_100 }])
    == "Unexplained. In the gap from 116,000 to 120,000 km, no orbit keeps time with a moon's in a small ratio, such as 2:1 or 5:3."
}

test "ice isn't a gap, even where it keeps time with a moon" {
  expect answer_by_gap(141_600, [mimas])
    == "No gap here. This ice is 90% as dense as the starting disk."
}

test "the planet and open space aren't gaps, even at a moon's orbit" {
  km = each(0, 60_000, 185_500, 228_000, 420_000, 900_000)
  expect answer_by_gap(km, [mimas]) == "No gap here. A gap has ice on both sides."
}

fn with_outer_ring(dip: Int, ring: Int) -> List<Int> {
  rings_of([
    (84_000, 100_000, 100),
    (100_000, 200_000, dip),
    (200_000, 210_000, 15),
    (204_000, 204_500, ring),
    (206_000, 206_500, ring),
  ])
}

test "a faint ring beyond a deep dip closes a gap, at the nearest of its densest lanes" {
  densities = with_outer_ring(5, 20)
  expect answer(150_000, densities, [])
    .starts_with("Unexplained. In the gap from 100,000 to 204,000 km,")
  expect gaps.find(densities).size == 1
}

test "a fainter ring or a shallower dip makes no gap" {
  expect answer(150_000, with_outer_ring(5, 19), [])
    == "No gap here. This ice is 5% as dense as the starting disk."
  expect gaps.find(with_outer_ring(5, 19)).is_empty()
  expect gaps.find(with_outer_ring(10, 20)).is_empty()
}

test "a faint ring closes a gap on the planet's side too, if there's dense ice on the other" {
  pan = Moon { name: :pan, orbit: 100_000, mass: 1 }
  expect answer(100_000, rings_of([(70_000, 72_000, 30), (120_000, 180_000, 100)]), [pan])
    == "Probably Pan. Pan orbits inside the gap from 72,000 to 120,000 km."
  expect gaps.find(rings_of([(70_000, 72_000, 30), (120_000, 180_000, 49)])).is_empty()
}

// What the visitor is told of the gap that Janus opens in "Keep time".
fn answer_among(moons: [Moon]) -> Text {
  answer(116_000, rings_of([(84_000, 111_000, 100), (121_000, 180_000, 100)]), moons)
}

test "a speck of a moon doesn't take the credit from a heavy one" {
  janus = Moon { name: :janus, orbit: 75_000, mass: 1500 }
  pan = Moon { name: :pan, orbit: 187_000, mass: each(1, 1000) }
  expect answer_among([janus, pan])
    == "Probably Janus. In the gap from 111,000 to 121,000 km, ice goes round once while Janus goes round twice."
  expect answer_among([janus, Moon { ..pan, mass: 1500 }])
    == "Probably Pan. In the gap from 111,000 to 121,000 km, ice goes round twice while Pan goes round once."
}

test "a moon at 5:3 needs over ten times the mass of one at 1:2, and one in the gap beats both" {
  janus = Moon { name: :janus, orbit: 75_000, mass: 100 }
  rival = Moon { name: :mimas, orbit: 163_000, mass: 1500 }
  expect answer_among([janus, Moon { ..rival, mass: 1000 }])
    == "Probably Janus. In the gap from 111,000 to 121,000 km, ice goes round once while Janus goes round twice."
  expect answer_among([janus, rival])
    == "Probably Mimas. In the gap from 111,000 to 121,000 km, ice goes round five times while Mimas goes round three times."
  expect answer_among([janus, rival, Moon { name: :atlas, orbit: 115_000, mass: 1 }])
    == "Probably Atlas. Atlas orbits inside the gap from 111,000 to 121,000 km."
}

test "a gap at seven laps to Pan's six is unexplained, and only a small ratio is denied" {
  pan = Moon { name: :pan, orbit: 133_500, mass: 40 }
  expect answer(120_000, rings_of([(84_000, 119_000, 100), (121_000, 180_000, 100)]), [pan])
    == "Unexplained. In the gap from 119,000 to 121,000 km, no orbit keeps time with a moon's in a small ratio, such as 2:1 or 5:3."
}
