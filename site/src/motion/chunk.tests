import shading { vec2 }
import ../rules/moon { Moon }
import ./collisions

fn flown(take chunk: Chunk, moons: [Moon], steps: Int) -> Chunk {
  for step in 0..steps {
    bodies = moons.map(moon => {
      turned = orbits.turn_rate(orbits.radii(moon.orbit)) * (F32(step) + 0.5) * 0.1
      Body.of(Moon { ..moon, angle: moon.angle + F64(turned) })
    })

    chunk.fly(bodies, 0.1)
  }

  chunk
}

test "an undisturbed chunk keeps to its lane for hundreds of orbits" {
  chunk = Chunk.circling(vec2(orbits.radii(120_250), 0))
  expect chunk.place() == :in_lane(120)
  expect flown(chunk, [], 50_000).place() == :in_lane(120)
}

test "a slow chunk falls, a fast one escapes, and neither moves again" {
  slow = flown(Chunk { at: vec2(2, 0), velocity: vec2(0, 0.3) }, [], 200)
  fast = flown(Chunk { at: vec2(2, 0), velocity: vec2(0, 1.2) }, [], 200)
  expect slow.place() == :fallen and fast.place() == :escaped
  expect flown(slow, [], 100) == slow and flown(fast, [], 100) == fast
}

// A step of no time moves nothing, so this is the fate of a chunk that's exactly there.
fn fate_at(at: Vec2, moons: [Moon] = []) -> Fate {
  var chunk = Chunk.circling(at)
  chunk.fly(moons.map(moon => Body.of(moon)), 0)
  chunk.fate
}

test "ice falls at the planet's surface, and escapes seven radii out" {
  outward = direction(F32(each(0..6)))
  expect fate_at(outward * 0.9999) == :fallen and fate_at(outward * 1.0001) == :orbiting
  expect fate_at(outward * 6.9999) == :orbiting and fate_at(outward * 7.0001) == :escaped
}

const two_moons = [
  Moon { name: :atlas, orbit: 120_000, mass: 1000 },
  Moon { name: :janus, orbit: 180_000, mass: 1 },
]

test "ice lands at a moon's surface, and on that moon" {
  // Their radii are 0.062 and 0.017.
  expect fate_at(vec2(2, 0.0619), two_moons) == :on_moon(:atlas)
  expect fate_at(vec2(2, 0.0621), two_moons) == :orbiting
  expect fate_at(vec2(3.0169, 0), two_moons) == :on_moon(:janus)
  expect fate_at(vec2(3.0171, 0), two_moons) == :orbiting
}

test "ice that has left the rings can't be gathered or hit" {
  fate = each(Fate.on_moon(:janus), Fate.fallen, Fate.escaped)
  gone = Chunk { ..Chunk.circling(vec2(2, 0)), fate }
  expect flown(gone, two_moons, 1) == gone
  expect collisions.cell_of(gone) is none
}

test "a chunk reports the lane that the rules give its distance" {
  for lane in 0..720 {
    for km in [60_001 + 500 * lane, 60_499 + 500 * lane] {
      expect Chunk.circling(direction(F32(lane)) * orbits.radii(km)).place() == :in_lane(lane)
    }
  }

  for km in [59_999, 420_001] {
    expect Chunk.circling(vec2(orbits.radii(km), 0)).place() == :astray
  }
}

// In thousands of kilometers, from inside the planet to well past where ice escapes.
type Distance = Int where 1 <= it <= 600

test "wherever ice can stay, it's counted in its lane" (distance: Distance, angle: u8) {
  at = direction(F32(angle)) * orbits.radii(1000 * distance + 250)
  if fate_at(at) is not :orbiting { return }
  expect Chunk.circling(at).place() is :in_lane(lane) and lane == 2 * (distance - 60)
}

test "wherever ice can stay, it meets its own neighbors" (distance: Distance, angle: u8) {
  at = direction(F32(angle)) * orbits.radii(1000 * distance + 250)
  if fate_at(at) is not :orbiting { return }
  cell = collisions.cell_of(Chunk.circling(at))
  expect cell is some(index) and 0 <= index < collisions.cell_count
  expect cell != collisions.cell_of(Chunk.circling(at * 1.03))
}

test "an oval orbit keeps to one lane all the way round" {
  // It runs from 90,000 to 150,500 km, so its size is 120,250 km.
  var chunk = Chunk { at: vec2(1.5, 0), velocity: vec2(0, 0.91344) }, farthest: F32 = 0
  for _ in 0..2000 {
    chunk.fly([], 0.01)
    farthest = max(farthest, chunk.at.length())
    expect chunk.place() == :in_lane(120)
  }

  expect 2.5 < farthest < 2.52
}

test "a chunk whose orbit fits no lane is astray" {
  expect Chunk.circling(vec2(8, 0)).place() == :astray
  expect Chunk { at: vec2(2, 0), velocity: vec2(0, 1.2) }.place() == :astray
  expect Chunk { at: vec2(1.5, 0), velocity: vec2(0, 0.1) }.place() == :astray
}

test "a chunk beside a moon lands on it" {
  atlas = Moon { name: :atlas, orbit: 120_000, mass: 1000 }
  expect flown(Chunk.circling(vec2(2, 0.08)), [atlas], 50).place() == :on_moon(:atlas)
}

// One pass moves these orbits by about 0.002. The outer one is held less tightly, and moves more.
test "a passing moon kicks chunks away from its orbit" {
  pan = Moon { name: :pan, orbit: 120_000, mass: 50 }
  inner = flown(Chunk.circling(direction(-0.8) * 1.8), [pan], 270)
  outer = flown(Chunk.circling(direction(0.8) * 2.2), [pan], 340)
  expect orbits.size(inner.at, inner.velocity) is some(smaller) and 1.798 < smaller < 1.799
  expect orbits.size(outer.at, outer.velocity) is some(larger) and 2.203 < larger < 2.204
}

fn eccentricity_under_mimas(km: Int) -> F32 {
  mimas = Moon { name: :mimas, orbit: 200_000, mass: 500 }
  chunk = flown(Chunk.circling(vec2(orbits.radii(km), 0)), [mimas], 4000)
  orbits.eccentricity(chunk.at, chunk.velocity)
}

test "a distant chunk is disturbed only where it keeps time with the moon" {
  // At 126,000 km a chunk goes round twice for each of the moon's laps.
  expect eccentricity_under_mimas(126_000) > 0.04
  expect eccentricity_under_mimas(116_000) < 0.01
  expect eccentricity_under_mimas(136_000) < 0.01
}

test "spilled ice starts on its moon, and orbits near it" {
  for number in 0..1000 {
    chunk = Chunk.spilled_from(Body.of(two_moons[0]), number)
    expect (chunk.at - vec2(2, 0)).length() < 0.0621 and chunk.stain == :atlas

    // These lanes run from 105,000 to 140,000 km.
    expect chunk.place() is :in_lane(90..=159)
  }
}
