import shading { vec2 }
import ../rules/census { Census }
import ./orbits

fn mean_eccentricity(ice: Ice) -> F64 {
  ice.chunks.items().sum(chunk => F64(orbits.eccentricity(chunk.at, chunk.velocity))) / 100_000.0
}

fn angular_momentum(ice: Ice) -> F64 {
  ice.chunks.items().sum(chunk => F64(chunk.at.cross(chunk.velocity)))
}

test "the disk starts smooth, from 84,000 to 180,000 km" {
  census = Census.of(Ice.smooth_disk().roll_call().items())
  expect census.in_rings() == 100_000
  for lane, density in census.densities() {
    expect if 48 <= lane < 240 { 99 <= density <= 100 } else { density == 0 }
  }
}

test "collisions calm stirred ice, and keep its angular momentum" {
  set_time_limit(2m)
  var ice = Ice.smooth_disk()
  ice.chunks.each((number, edit chunk) => {
    chunk.velocity += vec2(random(number + 500_000) - 0.5, random(number + 700_000) - 0.5) * 0.03
  })

  (stirred, spin) = (mean_eccentricity(ice), angular_momentum(ice))
  for _ in 0..160 { ice.step([], 0.125) }
  expect mean_eccentricity(ice) < stirred * 0.55
  expect angular_momentum(ice).is_near(spin, spin * 1e-5)
}

test "a chunk that's alone has nothing to collide with" {
  alone = Chunk { at: vec2(2, 0), velocity: vec2(0.1, 0.7) }
  var chunk = copy alone
  collisions.collide(edit chunk, Crowd.of(alone), 0.1, 0.9)
  expect chunk == alone
}

test "a cell's sums don't wrap, even with all of the ice racing through it" {
  racing = Crowd.of(Chunk { at: vec2(2, 0), velocity: vec2(5, -5) })
  var crowd = Crowd {}
  for _ in 0..100_000 { crowd = crowd.join(racing) }
  expect crowd.count == 100_000
  expect crowd.outward == 100_000 * Int(racing.outward) and crowd.outward > 0
  expect crowd.forward == 100_000 * Int(racing.forward) and crowd.forward < 0
}
