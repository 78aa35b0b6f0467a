import shading { vec2 }
import ../rules/moon { Moon }

fn flown(take chunk: Chunk, moons: [Moon], steps: Int) -> Chunk {
  for step in 0..steps {
    bodies = moons.map(moon => {
      turned = orbits.turn_rate(orbits.radii(moon.orbit)) * (F32(step) + 0.5) * 0.1
      Body.of(Moon { ..moon, angle: moon.angle + F64(turned) })
    })

    chunk.fly(bodies, 0.1)
  }

  chunk
}

test "an undisturbed chunk keeps to its lane for hundreds of orbits" {
  chunk = Chunk.circling(vec2(orbits.radii(120_250), 0))
  expect chunk.place() == :in_lane(120)
  expect flown(chunk, [], 50_000).place() == :in_lane(120)
}

test "a slow chunk falls, a fast one escapes, and neither moves again" {
  slow = flown(Chunk { at: vec2(2, 0), velocity: vec2(0, 0.3) }, [], 200)
  fast = flown(Chunk { at: vec2(2, 0), velocity: vec2(0, 1.2) }, [], 200)
  expect slow.place() == :fallen and fast.place() == :escaped
  expect flown(slow, [], 100) == slow and flown(fast, [], 100) == fast
}

test "a chunk whose orbit fits no lane is astray" {
  expect Chunk.circling(vec2(5, 0)).place() == :astray
  expect Chunk { at: vec2(2, 0), velocity: vec2(0, 1.2) }.place() == :astray
  expect Chunk { at: vec2(1.5, 0), velocity: vec2(0, 0.1) }.place() == :astray
}

test "a chunk beside a moon lands on it" {
  atlas = Moon { name: :atlas, orbit: 120_000, mass: 1000 }
  expect flown(Chunk.circling(vec2(2, 0.08)), [atlas], 50).place() == :on_moon(:atlas)
}

// One pass moves these orbits by about 0.002. The outer one is held less tightly, and moves more.
test "a passing moon kicks chunks away from its orbit" {
  pan = Moon { name: :pan, orbit: 120_000, mass: 50 }
  inner = flown(Chunk.circling(direction(-0.8) * 1.8), [pan], 270)
  outer = flown(Chunk.circling(direction(0.8) * 2.2), [pan], 340)
  expect orbits.size(inner.at, inner.velocity) is some(smaller) and 1.798 < smaller < 1.799
  expect orbits.size(outer.at, outer.velocity) is some(larger) and 2.203 < larger < 2.204
}

fn eccentricity_under_mimas(km: Int) -> F32 {
  mimas = Moon { name: :mimas, orbit: 200_000, mass: 500 }
  chunk = flown(Chunk.circling(vec2(orbits.radii(km), 0)), [mimas], 4000)
  orbits.eccentricity(chunk.at, chunk.velocity)
}

test "a distant chunk is disturbed only where it keeps time with the moon" {
  // At 126,000 km a chunk goes round twice for each of the moon's laps.
  expect eccentricity_under_mimas(126_000) > 0.04
  expect eccentricity_under_mimas(116_000) < 0.01
  expect eccentricity_under_mimas(136_000) < 0.01
}
