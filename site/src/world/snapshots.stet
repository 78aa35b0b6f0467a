// Keeps a world as it was, with a count of its own, and goes back to it.
part of world

// A world as it was. Until it `is_counted`, its census is the one that the world had then, which is
// of a slightly earlier time.
pub type Snapshot {
  pub readonly world: World,
  pub readonly stamp: Stamp,
  pub readonly is_counted: Bool = false,
}
  claim @world.lifted is none

// The same ice, moons and time, whatever has been counted of them.
pub spec fn is_same_scene(a: World, b: World) -> Bool {
  identical(a.ice, b.ice) and identical(a.moons, b.moons) and a.time == b.time
}

// A moon that's in the visitor's hand is kept in the orbit that it came from.
pub fn World.snapshot(edit self) -> Snapshot {
  claim is_same_scene(result.world, old self) and result.world.census == @census
  claim identical(self, World { ..old self, counting: @counting })
  claim counting.goes_on(old @counting, @counting)
  claim @has_issued(result.stamp) and not (old self).has_issued(result.stamp)

  stamp = @counting.begin()
  Snapshot { world: World { ..copy self, lifted: none }, stamp }
}

// The numbering of counts doesn't go back with the rest, or one that's still under way could pass
// for a new one.
pub fn World.go_back_to(edit self, snapshot: Snapshot) {
  claim is_same_scene(self, snapshot.world) and @census == snapshot.world.census
  claim counting.goes_on(old @counting, @counting) and @has_disowned_every_count()

  self = World { ..copy snapshot.world, counting: @counting }
  @counting.try_again()
}

pub spec fn Count.is_for(self, snapshot: Snapshot) -> Bool { @stamp == snapshot.stamp }
pub spec fn Counted.is_for(self, snapshot: Snapshot) -> Bool { @stamp == snapshot.stamp }

pub fn Snapshot.begin_count(self) -> Count {
  claim result.is_for(self)

  Count { stamp: @stamp, time: @world.time, codes: @world.ice.roll_call() }
}

// A snapshot's figures are set once, by its own count, and nothing else about it ever changes.
pub spec fn takes_only_its_own(before: Snapshot, after: Snapshot, counted: Counted) -> Bool {
  if before.is_counted or not counted.is_for(before) { return identical(after, before) }

  after.is_counted
    and after.world.census == counted.census
    and after.stamp == before.stamp
    and is_same_scene(after.world, before.world)
}

pub fn Snapshot.finish_count(edit self, counted: Counted) {
  claim takes_only_its_own(old self, self, counted)

  if @is_counted or counted.stamp != @stamp { return }
  @world.take_census(counted.census)
  @is_counted = true
}
