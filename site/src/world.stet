// The planet's ice and moons, and the passing of time. Its parts in world/ find room for a new
// moon, merge two, count the ice and keep snapshots. As parts, they share World's private fields
// and a count's stamp, which no other module can reach.
import gpu
import math { tau }
import ./motion/body { Body }
import ./motion/ice { Ice }
import ./motion/orbits
import ./rules/census { Census, Code }
import ./rules/counting { Counting, Stamp }
import ./rules/merger { Merger }
import ./rules/moon { Mass, Moon, Orbit }
import ./rules/names { MoonName }

part world/spare_moons, world/merging, world/counts, world/snapshots

// Longer steps would let a chunk jump through a small moon.
const longest_step = 50ms

// The `lifted` moon is in the visitor's hand. It keeps its ice, but pulls on nothing. The `census`
// is the latest count of the ice, which is kept with the moons so that it can't outlast one of
// them.
pub type World {
  pub readonly ice: Ice,
  pub readonly moons: List<Moon> = [],
  pub readonly time: Duration = 0s,
  pub lifted: MoonName? = none,
  pub readonly census: Census = Census.of_new_disk(),
  counting: Counting,
}
  claim @moons.all_distinct(moon => moon.name)
  claim has_ice_only_on(@census, @moons)

spec fn has_ice_only_on(counted: Census, moons: [Moon]) -> Bool {
  every name: MoonName {
    counted.on_moon(name) == 0 or any moon in moons { moon.name == name }
  }
}

pub proof fn the_moons_own_counts_add_up(world: World) {
  claim world.moons.sum(moon => world.census.on_moon(moon.name)) == world.census.on_moons()

  counts_add_up(world.census, world.moons)
}

// Shattering the moons one by one leaves no ice on any.
proof fn counts_add_up(counted: Census, moons: [Moon]) {
  require moons.all_distinct(moon => moon.name) and has_ice_only_on(counted, moons)
  claim moons.sum(moon => counted.on_moon(moon.name)) == counted.on_moons()

  if moons.last() is some(last) {
    (after, rest) = (counted.after_spill(last.name), moons[..moons.size - 1])
    counts_add_up(after, rest)
  }
}

pub proof fn there_are_at_most_eight_moons(world: World) {
  claim world.moons.size <= 8

  pigeonhole(world.moons, moon => moon.name, MoonName.all)
}

// Other modules get each World from here, so that a count of one disk can't pass for another's.
pub type Disks { pub readonly started: Int }

pub fn Disks.new() -> Disks { Disks { started: 0 } }

pub fn Disks.start(edit self, moons: [Moon]) -> World {
  claim @started == old @started + 1 and result.counting.disk == @started
  claim result.census.in_rings() == 100_000
  claim if moons.all_distinct(moon => moon.name) { identical(result.moons[..], moons) }

  @started += 1
  World(moons, disk: @started)
}

fn World.new(moons: [Moon] = [], disk: Int = 0) -> World {
  claim result.census.in_rings() == 100_000 and result.counting == Counting(disk)
  claim if moons.all_distinct(moon => moon.name) { identical(result.moons[..], moons) }

  var world = World { ice: Ice.smooth_disk(), counting: Counting(disk) }
  for at, moon in moons {
    invariant if moons.all_distinct(other => other.name) { identical(world.moons[..], moons[..at]) }

    world.put(moon)
  }

  world
}

pub fn World.has(self, name: MoonName) -> Bool {
  claim result == any moon in @moons { moon.name == name }

  @moons.any(moon => moon.name == name)
}

pub fn World.orbiting_moons(self) -> List<Moon> {
  claim every moon in result {
    moon.name != @lifted and any other in @moons { identical(other, moon) }
  }

  claim every moon in @moons {
    moon.name == @lifted or any other in result { identical(other, moon) }
  }

  @moons.filter(moon => moon.name != @lifted)
}

fn World.bodies(self) -> List<Body> { @orbiting_moons().map(moon => Body.of(moon)) }

spec fn keeps_all_but(name: MoonName, before: [Moon], after: [Moon]) -> Bool {
  every moon in before {
    moon.name == name or any kept in after { identical(kept, moon) }
  }
}

// Adds a moon, or changes the one that has its name.
pub fn World.put(edit self, moon: Moon) {
  claim every name: MoonName { @has(name) == (name == moon.name or (old self).has(name)) }
  claim any placed in @moons { identical(placed, moon) }
  claim keeps_all_but(moon.name, old @moons, @moons)
  claim @census == old @census and @counting == old @counting

  if @moons.find_where(other => other.name == moon.name) is some(index) {
    @moons[index] = moon
  } else {
    @moons.push(moon)
  }
}

// Removes a moon, and spills the ice that it had gathered back into the rings.
pub fn World.shatter(edit self, name: MoonName) {
  claim every other: MoonName { @has(other) == (other != name and (old self).has(other)) }
  claim keeps_all_but(name, old @moons, @moons)
  claim counting.goes_on(old @counting, @counting)
  claim every stamp: Stamp {
    @counting.awaits(stamp) == ((old @counting).awaits(stamp) and not (old self).has(name))
  }

  claim @census.in_rings() == old @census.in_rings() + old @census.on_moon(name)
  claim @census.fallen == old @census.fallen and @census.escaped == old @census.escaped
  claim every moon in @moons {
    @census.on_moon(moon.name) == (old @census).on_moon(moon.name)
  }

  index = @moons.find_where(moon => moon.name == name) else return
  @ice.spill(Body.of(@moons.remove(index)))
  @census = @census.after_spill(name)
  @counting.drop_all()
}

spec fn only_turned(before: [Moon], after: [Moon]) -> Bool {
  before.size == after.size and every at, moon in after {
    moon.name == before[at].name and moon.orbit == before[at].orbit and moon.mass == before[at].mass
  }
}

pub fn World.advance(edit self, time: Duration) {
  require time >= 0s
  claim only_turned(old @moons, @moons) and @time == old @time + time
  claim @census == old @census and @counting == old @counting

  steps = time.round_up(longest_step) / longest_step
  for _ in 0..steps { @step(orbits.units_of(time) / F64(steps)) }
  @time += time
}

// Here the time is in the units of the orbits.
fn World.step(edit self, time: F64) {
  @turn_moons(time / 2.0)
  @ice.step(@bodies(), F32(time))
  @turn_moons(time / 2.0)
}

fn World.turn_moons(edit self, time: F64) {
  for edit moon in @moons {
    moon.angle =
      (moon.angle + F64(orbits.turn_rate(orbits.radii(moon.orbit))) * time).floor_mod(tau)
  }
}
