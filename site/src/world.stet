// The planet's ice and moons, and the passing of time.
import gpu
import math { tau }
import ./motion/body { Body }
import ./motion/ice { Ice }
import ./motion/orbits
import ./rules/census { Census, Code }
import ./rules/counting { Counting, Stamp }
import ./rules/merger { Merger }
import ./rules/moon { Mass, Moon, Orbit }
import ./rules/names { MoonName }

// Longer steps would let a chunk jump through a small moon.
const longest_step = 50ms

// The `lifted` moon is in the visitor's hand. It keeps its ice, but pulls on nothing. The `census`
// is the latest count of the ice, which is kept with the moons so that it can't outlast one of
// them.
pub type World {
  pub readonly ice: Ice,
  pub readonly moons: List<Moon> = [],
  pub readonly time: Duration = 0s,
  pub lifted: MoonName? = none,
  pub readonly census: Census = Census.of_new_disk(),
  counting: Counting,
}
  claim @moons.all_distinct(moon => moon.name)
  claim has_ice_only_on(@census, @moons)

spec fn has_ice_only_on(counted: Census, moons: [Moon]) -> Bool {
  every name: MoonName {
    counted.on_moon(name) == 0 or any moon in moons { moon.name == name }
  }
}

pub proof fn the_moons_own_counts_add_up(world: World) {
  claim world.moons.sum(moon => world.census.on_moon(moon.name)) == world.census.on_moons()

  counts_add_up(world.census, world.moons)
}

// Shattering the moons one by one leaves no ice on any.
proof fn counts_add_up(counted: Census, moons: [Moon]) {
  require moons.all_distinct(moon => moon.name) and has_ice_only_on(counted, moons)
  claim moons.sum(moon => counted.on_moon(moon.name)) == counted.on_moons()

  if moons.last() is some(last) {
    (after, rest) = (counted.after_spill(last.name), moons[..moons.size - 1])
    counts_add_up(after, rest)
  }
}

pub proof fn there_are_at_most_eight_moons(world: World) {
  claim world.moons.size <= 8

  pigeonhole(world.moons, moon => moon.name, MoonName.all)
}

// Other modules get each World from here, so that a count of one disk can't pass for another's.
pub type Disks { pub readonly started: Int }

pub fn Disks.new() -> Disks { Disks { started: 0 } }

pub fn Disks.start(edit self, moons: [Moon]) -> World {
  claim @started == old @started + 1 and result.counting.disk == @started
  claim result.census.in_rings() == 100_000
  claim if moons.all_distinct(moon => moon.name) { identical(result.moons[..], moons) }

  @started += 1
  World(moons, disk: @started)
}

fn World.new(moons: [Moon] = [], disk: Int = 0) -> World {
  claim result.census.in_rings() == 100_000 and result.counting == Counting(disk)
  claim if moons.all_distinct(moon => moon.name) { identical(result.moons[..], moons) }

  var world = World { ice: Ice.smooth_disk(), counting: Counting(disk) }
  for at, moon in moons {
    invariant if moons.all_distinct(other => other.name) { identical(world.moons[..], moons[..at]) }

    world.put(moon)
  }

  world
}

pub fn World.has(self, name: MoonName) -> Bool {
  claim result == any moon in @moons { moon.name == name }

  @moons.any(moon => moon.name == name)
}

pub fn World.orbiting_moons(self) -> List<Moon> {
  claim every moon in result {
    moon.name != @lifted and any other in @moons { identical(other, moon) }
  }

  claim every moon in @moons {
    moon.name == @lifted or any other in result { identical(other, moon) }
  }

  @moons.filter(moon => moon.name != @lifted)
}

fn World.bodies(self) -> List<Body> { @orbiting_moons().map(moon => Body.of(moon)) }

const spare_orbits: [Orbit; _] = [
  132_000, 102_000, 162_000, 117_000, 147_000, 200_000, 90_000, 175_000,
]

fn has_room(moons: [Moon], km: Orbit) -> Bool { moons.all(moon => (moon.orbit - km).abs() >= 6000) }

// The spare orbits are too far apart for one moon to block two, so there's one for each name.
proof fn it_takes_eight_to_block_them_all(moons: [Moon]) {
  require every km in spare_orbits { not has_room(moons, km) }
  claim moons.size >= 8

  pigeonhole(spare_orbits, km => blocker(moons, km), moons.map(moon => Int(moon.orbit)))
}

spec fn blocker(moons: [Moon], km: Int) -> Int {
  moons.first_where(moon => (moon.orbit - km).abs() < 6000)?.orbit else 0
}

// A moon that isn't in orbit yet, placed where there's room. It's none once every name is taken.
pub fn World.spare_moon(self, mass: Mass) -> Moon? {
  claim if result is some(moon) { not @has(moon.name) and moon.mass == mass }
  claim (result is none) == (@moons.size == 8)

  proof pigeonhole(@moons, moon => moon.name, MoonName.all)
  prove if (every km in spare_orbits { not has_room(@moons, km) }) { @moons.size >= 8 } by {
    it_takes_eight_to_block_them_all(@moons)
  }

  prove if MoonName.all.all(taken => @has(taken)) { @moons.size >= 8 } by {
    pigeonhole(MoonName.all, taken => taken, @moons.map(moon => moon.name))
  }

  name = try MoonName.all.first_where(free => not @has(free))
  orbit = try spare_orbits.first_where(km => has_room(@moons, km))
  Moon { name, orbit, mass, angle: 3.5 + F64(Int(name)) }
}

spec fn keeps_all_but(name: MoonName, before: [Moon], after: [Moon]) -> Bool {
  every moon in before {
    moon.name == name or any kept in after { identical(kept, moon) }
  }
}

// Adds a moon, or changes the one that has its name.
pub fn World.put(edit self, moon: Moon) {
  claim every name: MoonName { @has(name) == (name == moon.name or (old self).has(name)) }
  claim any placed in @moons { identical(placed, moon) }
  claim keeps_all_but(moon.name, old @moons, @moons)
  claim @census == old @census and @counting == old @counting

  if @moons.find_where(other => other.name == moon.name) is some(index) {
    @moons[index] = moon
  } else {
    @moons.push(moon)
  }
}

// Removes a moon, and spills the ice that it had gathered back into the rings.
pub fn World.shatter(edit self, name: MoonName) {
  claim every other: MoonName { @has(other) == (other != name and (old self).has(other)) }
  claim keeps_all_but(name, old @moons, @moons)
  claim counting.goes_on(old @counting, @counting)
  claim every stamp: Stamp {
    @counting.awaits(stamp) == ((old @counting).awaits(stamp) and not (old self).has(name))
  }

  claim @census.in_rings() == old @census.in_rings() + old @census.on_moon(name)
  claim @census.fallen == old @census.fallen and @census.escaped == old @census.escaped
  claim every moon in @moons {
    @census.on_moon(moon.name) == (old @census).on_moon(moon.name)
  }

  index = @moons.find_where(moon => moon.name == name) else return
  @ice.spill(Body.of(@moons.remove(index)))
  @census = @census.after_spill(name)
  @counting.drop_all()
}

// What this moon and its nearest neighbor would become, if they can merge.
pub fn World.merger_for(self, name: MoonName) -> Merger? {
  claim if result is some(plan) { fits(plan, @moons) }
  claim if result is some(plan) {
    any chosen in @moons {
      chosen.name == name and any at, other in @moons {
        merger.is_neighbor(at, chosen, @moons) and merger.is_merger_of(plan, chosen, other)
      }
    }
  }

  // It's refused only to a moon that's alone, or too heavy together with its neighbor.
  claim if result is none {
    every chosen in @moons {
      chosen.name != name or @moons.size == 1 or any at, other in @moons {
        merger.is_neighbor(at, chosen, @moons) and chosen.mass + other.mass > 10_000
      }
    }
  }

  selected = try @moons.first_where(moon => moon.name == name)
  Merger.of(selected, try merger.neighbor_of(selected, @moons))
}

// Makes a moon and its nearest neighbor one, which holds the ice of both and is in nobody's hand.
pub fn World.merge(edit self, name: MoonName) {
  spec planned = (old self).merger_for(name)
  claim if planned is none { identical(self, old self) }
  claim if planned is some(done) { has_merged(old self, self, done) }
  claim @time == old @time and counting.goes_on(old @counting, @counting)
  claim every stamp: Stamp {
    @counting.awaits(stamp) == ((old @counting).awaits(stamp) and planned is none)
  }

  plan = @merger_for(name) else return
  if plan.involves(@lifted) { @lifted = none }
  replace_both(edit @moons, plan)
  @ice.hand_over(plan.gone, plan.merged.name)
  @census = @census.after_hand_over(plan.gone, plan.merged.name)
  @counting.drop_all()
}

fn replace_both(edit moons: List<Moon>, plan: Merger) {
  proved require moons.all_distinct(moon => moon.name) and fits(plan, moons)
  claim moons.all_distinct(moon => moon.name) and are_merged(old moons, moons, plan)
  claim never panics

  kept = moons.find_where(moon => moon.name == plan.merged.name) else panic("a moon is missing")
  gone = moons.find_where(moon => moon.name == plan.gone) else panic("a moon is missing")
  moons[kept] = plan.merged
  _ = moons.remove(gone)
}

// The merged moon has the mass of two of these moons, and is no farther in or out than they are.
spec fn fits(plan: Merger, moons: [Moon]) -> Bool {
  plan.gone != plan.merged.name and any a in moons {
    a.name == plan.gone and any b in moons {
      b.name == plan.merged.name
        and plan.merged.mass == a.mass + b.mass
        and min(a.orbit, b.orbit) <= plan.merged.orbit <= max(a.orbit, b.orbit)
    }
  }
}

spec fn are_merged(before: [Moon], after: [Moon], done: Merger) -> Bool {
  after.size == before.size - 1
    and after.sum(moon => Int(moon.mass)) == before.sum(moon => Int(moon.mass))
    and (every moon in after { moon.name != done.gone })
    and (any moon in after { identical(moon, done.merged) })
    and every moon in before {
      done.involves(moon.name) or any kept in after { identical(kept, moon) }
    }
}

pub spec fn has_merged(before: World, after: World, done: Merger) -> Bool {
  (was, now) = (before.census, after.census)
  fits(done, before.moons)
    and are_merged(before.moons, after.moons, done)
    and (every name: MoonName {
      done.involves(name) or now.on_moon(name) == was.on_moon(name)
    })
    and now.on_moon(done.merged.name) == was.on_moon(done.merged.name) + was.on_moon(done.gone)
    and now.in_rings() == was.in_rings()
    and now.on_moons() == was.on_moons()
    and now.fallen == was.fallen
    and now.escaped == was.escaped
    and after.lifted == if done.involves(before.lifted) { none } else { before.lifted }
}

// The GPU takes a while to answer, so a count is begun, read and then finished. Its stamp is
// private and goes with it, so other modules can't put a fresh stamp on stale figures.
pub type Count { stamp: Stamp, time: Duration, codes: gpu.Buffer<Code> }
pub type Counted { stamp: Stamp, pub readonly time: Duration, pub readonly census: Census }

pub fn World.begin_count(edit self) -> Count {
  claim @census == old @census and identical(@moons, old @moons)
  claim counting.goes_on(old @counting, @counting) and not (old @counting).has_issued(result.stamp)
  claim every stamp: Stamp {
    @counting.awaits(stamp) == (stamp == result.stamp or (old @counting).awaits(stamp))
  }

  Count { stamp: @counting.begin(), time: @time, codes: @ice.roll_call() }
}

pub fn Count.read(self) -> Counted {
  claim result.stamp == @stamp

  Counted { stamp: @stamp, time: @time, census: Census.of(await @codes.read()) }
}

// A count is dropped if it was begun on another disk, before a moon was shattered or merged, or
// before one that has been taken.
pub fn World.finish_count(edit self, counted: Counted) {
  spec is_fresh = (old @counting).awaits(counted.stamp)
  claim @census == if is_fresh { counted.census } else { old @census }
  claim identical(@moons, old @moons) and counting.goes_on(old @counting, @counting)
  claim every stamp: Stamp {
    @counting.awaits(stamp)
      == ((old @counting).awaits(stamp) and (not is_fresh or stamp.number > counted.stamp.number))
  }

  if @counting.finish(counted.stamp) { @take_census(counted.census) }
}

fn World.take_census(edit self, census: Census) {
  if MoonName.all.any(name => census.on_moon(name) > 0 and not @has(name)) {
    panic("the GPU reported ice on a moon that doesn't exist")
  }

  @census = census
}

// Whether this is a count of the world's own past, even if it's too stale to be taken.
pub fn World.is_own(self, counted: Counted) -> Bool { @counting.is_of_this_try(counted.stamp) }

// The same ice, moons and time, whatever has been counted of them.
pub spec fn is_same_scene(a: World, b: World) -> Bool {
  identical(a.ice, b.ice) and identical(a.moons, b.moons) and a.time == b.time
}

// Of the counts that have been begun, none will ever be shown for this world or its past.
pub spec fn World.has_disowned_every_count(self) -> Bool {
  every stamp: Stamp {
    not @counting.is_of_this_try(stamp) and not @counting.awaits(stamp)
  }
}

pub spec fn World.has_issued(self, stamp: Stamp) -> Bool { @counting.has_issued(stamp) }

pub spec fn Count.is_for(self, snapshot: Snapshot) -> Bool { @stamp == snapshot.stamp }
pub spec fn Counted.is_for(self, snapshot: Snapshot) -> Bool { @stamp == snapshot.stamp }

// A world as it was. Until it `is_counted`, its census is the one that the world had then, which is
// of a slightly earlier time.
pub type Snapshot {
  pub readonly world: World,
  pub readonly stamp: Stamp,
  pub readonly is_counted: Bool = false,
}
  claim @world.lifted is none

// A moon that's in the visitor's hand is kept in the orbit that it came from.
pub fn World.snapshot(edit self) -> Snapshot {
  claim is_same_scene(result.world, old self) and result.world.census == @census
  claim identical(self, World { ..old self, counting: @counting })
  claim counting.goes_on(old @counting, @counting)
  claim @has_issued(result.stamp) and not (old self).has_issued(result.stamp)

  stamp = @counting.begin()
  Snapshot { world: World { ..copy self, lifted: none }, stamp }
}

// The numbering of counts doesn't go back with the rest, or one that's still under way could pass
// for a new one.
pub fn World.go_back_to(edit self, snapshot: Snapshot) {
  claim is_same_scene(self, snapshot.world) and @census == snapshot.world.census
  claim counting.goes_on(old @counting, @counting) and @has_disowned_every_count()

  self = World { ..copy snapshot.world, counting: @counting }
  @counting.try_again()
}

pub fn Snapshot.begin_count(self) -> Count {
  claim result.is_for(self)

  Count { stamp: @stamp, time: @world.time, codes: @world.ice.roll_call() }
}

// A snapshot's figures are set once, by its own count, and nothing else about it ever changes.
pub spec fn takes_only_its_own(before: Snapshot, after: Snapshot, counted: Counted) -> Bool {
  if before.is_counted or not counted.is_for(before) { return identical(after, before) }

  after.is_counted
    and after.world.census == counted.census
    and after.stamp == before.stamp
    and is_same_scene(after.world, before.world)
}

pub fn Snapshot.finish_count(edit self, counted: Counted) {
  claim takes_only_its_own(old self, self, counted)

  if @is_counted or counted.stamp != @stamp { return }
  @world.take_census(counted.census)
  @is_counted = true
}

spec fn only_turned(before: [Moon], after: [Moon]) -> Bool {
  before.size == after.size and every at, moon in after {
    moon.name == before[at].name and moon.orbit == before[at].orbit and moon.mass == before[at].mass
  }
}

pub fn World.advance(edit self, time: Duration) {
  require time >= 0s
  claim only_turned(old @moons, @moons) and @time == old @time + time
  claim @census == old @census and @counting == old @counting

  steps = time.round_up(longest_step) / longest_step
  for _ in 0..steps { @step(orbits.units_of(time) / F64(steps)) }
  @time += time
}

// Here the time is in the units of the orbits.
fn World.step(edit self, time: F64) {
  @turn_moons(time / 2.0)
  @ice.step(@bodies(), F32(time))
  @turn_moons(time / 2.0)
}

fn World.turn_moons(edit self, time: F64) {
  for edit moon in @moons {
    moon.angle =
      (moon.angle + F64(orbits.turn_rate(orbits.radii(moon.orbit))) * time).floor_mod(tau)
  }
}
