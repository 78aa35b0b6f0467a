import ./rules/census { Census }

const pan = Moon { name: :pan, orbit: 120_000, mass: 1000 }

fn count(world: World) -> Census { Census.of(world.ice.roll_call().items()) }

test "a moon goes round as fast as the ice beside it" {
  var world = World([pan])
  world.advance(800ms)
  expect world.moons[0].angle.is_near(0.7071, 0.0001)
}

test "speeding time up doesn't change what happens" {
  var slow = World([pan]), fast = World([pan])
  for _ in 0..16 { slow.advance(50ms) }
  fast.advance(800ms)
  expect slow.time == 800ms and fast.time == 800ms
  expect count(slow) == count(fast)
}

test "putting a moon down again moves it, and doesn't copy it" {
  moved = Moon { ..pan, orbit: 90_000 }
  expect World([pan, moved]).moons == [moved]
}

test "a lifted moon gathers no ice" {
  var world = World([pan])
  world.lifted = :pan
  world.advance(200ms)
  expect count(world).in_rings() == 100_000
}

test "a shattered moon gives back its own ice, and no other moon's" {
  var world = World([pan, Moon { ..pan, name: :atlas, angle: 3.0 }])
  world.advance(800ms)
  before = count(world)
  expect before.on_moon(:pan) > 100 and before.on_moon(:atlas) > 100

  world.shatter(:pan)
  after = count(world)
  expect world.moons.map(moon => moon.name) == [:atlas]
  expect after.in_rings() == before.in_rings() + before.on_moon(:pan)
  expect after.on_moons() == before.on_moon(:atlas)
}

test "a merged moon holds the ice of both, and a count from before the merge is dropped" {
  atlas = Moon { name: :atlas, orbit: 100_000, mass: 3000, angle: 3.0 }
  mimas = Moon { name: :mimas, orbit: 160_000, mass: 1000, angle: 5.0 }
  var world = World([pan, mimas, atlas])
  world.advance(800ms)
  world.finish_count(await world.begin_count().read())
  (before, moons, late) = (copy world.census, copy world.moons, await world.begin_count().read())
  expect moons.all(moon => before.on_moon(moon.name) > 100)

  world.merge(:pan)
  world.finish_count(late)
  expect world.moons == [moons[1], Moon { ..moons[2], orbit: 105_000, mass: 4000 }]
  expect world.census == count(world) and world.census.on_moon(:pan) == 0
  expect world.census.on_moon(:atlas) == before.on_moon(:atlas) + before.on_moon(:pan)

  world.shatter(:atlas)
  expect count(world).on_moons() == before.on_moon(:mimas)
}

test "a giant sends ice every way, and what has left the rings stays out" {
  set_time_limit(2m)
  var world = World([Moon { ..pan, orbit: 150_000, mass: 10_000 }]), last = count(world)
  for _ in 0..10 {
    world.advance(2s)
    now = count(world)
    expect now.on_moons() >= last.on_moons()
    expect now.fallen >= last.fallen and now.escaped >= last.escaped
    last = now
  }

  expect last.on_moons() > 0 and last.fallen > 0 and last.escaped > 0

  world.shatter(:pan)
  after = count(world)
  expect (after.on_moons(), after.fallen, after.escaped) == (0, last.fallen, last.escaped)
}

test "spare moons have names and orbits of their own, until there are eight" {
  var world = World()
  while world.spare_moon(20) is some(moon) { world.put(moon) }
  expect world.moons.size == 8
  expect Set.of(world.moons.map(moon => moon.orbit)).size == 8
}

test "a count that was begun before a shattering isn't given to the next moon of that name" {
  var disks = Disks(), world = disks.start([pan])
  world.advance(800ms)
  early = await world.begin_count().read()
  expect early.census.on_moon(:pan) > 100

  world.shatter(:pan)
  world.put(pan)
  world.finish_count(early)
  expect world.census.on_moon(:pan) == 0 and world.census.in_rings() == 100_000

  // Nor does a new disk take it.
  world = disks.start([pan])
  world.finish_count(early)
  expect world.census.on_moon(:pan) == 0 and world.census.in_rings() == 100_000
}

test "a count from before a shattering is dropped, though another has been begun since" {
  var world = World([Moon { ..pan, name: :tethys }])
  world.advance(800ms)
  first = await world.begin_count().read()
  expect first.census.on_moon(:tethys) > 100

  world.shatter(:tethys)
  second = await world.begin_count().read()
  world.finish_count(first)
  expect world.census.on_moons() == 0 and world.census != second.census

  world.finish_count(second)
  expect world.census == second.census
}

test "there's a spare moon wherever the first seven are" (kms: [Orbit; 7]) {
  world = World(List.filled_by(7, at => Moon { name: MoonName.all[at], orbit: kms[at], mass: 1 }))
  expect world.spare_moon(20)?.name == :tethys
}

// With only two names, steps often meet the same moon.
type Few = MoonName where it is :pan | :tethys

type Step =
  | put(Few, Orbit)
  | lift(Few?)
  | shatter(Few)
  | merge(Few)
  | pass_time
  | begin_count
  | finish_count(which: u8)
  | start_over(Few?)

type Steps = List<Step> where it.size <= 24

// The chunks' own fates, which no proof reaches.
fn chunks_on(world: World, name: MoonName) -> Int {
  world.ice.chunks.items().count(chunk => chunk.fate == :on_moon(name))
}

// `held` is the ice on each moon that exists, and `shown` is what the visitor has been told of it.
// Any count that's been begun may come back, and `to_show` has what each should show, if it's
// fresh.
fn follow(steps: [Step]) {
  var disks = Disks(), world = disks.start([])
  var held = Map<MoonName, Int>(), shown = Map<MoonName, Int>()
  var begun = List<Counted>(), to_show = Map<Int, Map<MoonName, Int>>()
  for step in steps {
    match step {
      :put(name, orbit) => {
        world.put(Moon { name, orbit, mass: 1000 })
        _ = held.get_or_insert(name, 0)
      }
      :lift(name) => world.lifted = name
      :shatter(name) => {
        world.shatter(name)
        _ = shown.swap_remove(name)
        if held.swap_remove(name) is not none { to_show = Map() }
      }
      :merge(name) => {
        other: MoonName = if name is :pan { :tethys } else { :pan }
        mass_of = Map.of(world.moons, moon => (moon.name, Int(moon.mass)))
        world.merge(name)
        if mass_of.size == 2 and mass_of.values().sum() <= 10_000 {
          is_lighter = (mass_of.get(name) else 0) < (mass_of.get(other) else 0)
          kept: MoonName = if is_lighter { other } else { name }
          held = Map.of([kept], only => (only, held.values().sum()))
          shown = Map.of([kept], only => (only, shown.values().sum()))
          to_show = Map()
        }
      }
      :pass_time => {
        world.advance(40ms)
        for name in held.keys().filter(name => name != world.lifted) {
          held[name] = max(held.get(name) else 0, chunks_on(world, name))
        }
      }
      :begin_count => {
        to_show[begun.size] = held
        begun.push(await world.begin_count().read())
      }
      :finish_count(which) => if not begun.is_empty() {
        (at, before) = (Int(which) % begun.size, copy world.census)
        world.finish_count(begun[at])
        expect world.census == if to_show.has(at) { begun[at].census } else { before }
        shown = to_show.get(at) else shown
        to_show.retain((other, _) => other > at)
      }
      :start_over(first) => {
        names: List<MoonName> = if first is some(name) { [name] } else { [] }
        world = disks.start(names.map(name => Moon { ..pan, name }))
        (held, shown, to_show) = (Map.of(names, name => (name, 0)), Map(), Map())
      }
    }

    for name in [MoonName.pan, :tethys] {
      expect world.has(name) == held.has(name)
      expect chunks_on(world, name) == (held.get(name) else 0)
      expect world.census.on_moon(name) == (shown.get(name) else 0)
    }

    expect world.census.on_moons() == shown.values().sum()
  }
}

test "a moon holds just the ice that it gathered, whatever the visitor does" (steps: Steps) {
  set_time_limit(8m)
  both_have_ice: List<Step> = [
    :put(:pan, 100_000), :put(:tethys, 150_000), :pass_time, :begin_count,
  ]
  follow(both_have_ice + steps)
}

test "a moon that's shattered while it's lifted gives its ice back" {
  follow([
    :put(:pan, 100_000), :pass_time, :begin_count, :finish_count(0), :lift(:pan), :begin_count,
    :shatter(:pan), :put(:pan, 100_000), :finish_count(1), :lift(none), :pass_time, :begin_count,
    :finish_count(2),
  ])
}

test "two counts come back in either order, whatever was done between their beginnings" {
  set_time_limit(2m)
  between: List<Step> = each(
    [],
    [:shatter(:pan)],
    [:shatter(:pan), :put(:pan, 150_000)],
    [:put(:tethys, 150_000), :merge(:tethys)],
    [:put(:tethys, 150_000), :merge(:tethys), :put(:pan, 100_000)],
    [:start_over(none)],
    [:start_over(:pan)],
  )

  (one, other): (u8, u8) = each((0, 1), (1, 0))
  before: List<Step> = [:put(:pan, 100_000), :pass_time, :begin_count]
  after: List<Step> = [:pass_time, :begin_count, :finish_count(one), :finish_count(other)]
  follow(before + between + after)
}
