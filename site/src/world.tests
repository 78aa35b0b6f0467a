import ./rules/census { Census }

const pan = Moon { name: :pan, orbit: 120_000, mass: 1000 }

fn count(world: World) -> Census { Census.of(world.ice.roll_call().items()) }

test "a moon goes round as fast as the ice beside it" {
  var world = World([pan])
  world.advance(2.0)
  expect world.moons[0].angle.is_near(0.7071, 0.0001)
}

test "putting a moon down again moves it, and doesn't copy it" {
  moved = Moon { ..pan, orbit: 90_000 }
  expect World([pan, moved]).moons == [moved]
}

test "a lifted moon gathers no ice" {
  var world = World([pan])
  world.lifted = :pan
  world.advance(0.5)
  expect count(world).in_rings() == 100_000
}

test "a shattered moon gives back its own ice, and no other moon's" {
  var world = World([pan, Moon { ..pan, name: :atlas, angle: 3.0 }])
  world.advance(2.0)
  before = count(world)
  expect before.on_moon(:pan) > 100 and before.on_moon(:atlas) > 100

  world.shatter(:pan)
  after = count(world)
  expect world.moons.map(moon => moon.name) == [:atlas]
  expect after.in_rings() == before.in_rings() + before.on_moon(:pan)
  expect after.on_moons() == before.on_moon(:atlas)
}

test "a giant sends ice every way, and what has left the rings stays out" {
  set_time_limit(2m)
  var world = World([Moon { ..pan, orbit: 150_000, mass: 10_000 }]), last = count(world)
  for _ in 0..10 {
    world.advance(5.0)
    now = count(world)
    expect now.on_moons() >= last.on_moons()
    expect now.fallen >= last.fallen and now.escaped >= last.escaped
    last = now
  }

  expect last.on_moons() > 0 and last.fallen > 0 and last.escaped > 0
}

test "spare moons have names and orbits of their own, until there are eight" {
  var world = World()
  while world.spare_moon(20) is some(moon) { world.put(moon) }
  expect world.moons.size == 8
  expect Set.of(world.moons.map(moon => moon.orbit)).size == 8
}

test "a count that was begun before a shattering isn't given to the next moon of that name" {
  var world = World([pan])
  world.advance(2.0)
  early = Census.of(world.begin_count().items())
  expect early.on_moon(:pan) > 100

  world.shatter(:pan)
  world.put(pan)
  world.finish_count(early)
  expect world.census.on_moon(:pan) == 0 and world.census.in_rings() == 100_000

  // Nor does a new disk take it.
  world = World([pan])
  world.finish_count(early)
  expect world.census.on_moon(:pan) == 0 and world.census.in_rings() == 100_000
}
