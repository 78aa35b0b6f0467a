// Counts the ice, and keeps a stale count from becoming the world's figures.
part of world

// The GPU takes a while to answer, so a count is begun, read and then finished. Its stamp is
// private and goes with it, so other modules can't put a fresh stamp on stale figures.
pub type Count { stamp: Stamp, time: Duration, codes: gpu.Buffer<Code> }
pub type Counted { stamp: Stamp, pub readonly time: Duration, pub readonly census: Census }

pub fn World.begin_count(edit self) -> Count {
  claim @census == old @census and identical(@moons, old @moons)
  claim counting.goes_on(old @counting, @counting) and not (old @counting).has_issued(result.stamp)
  claim every stamp: Stamp {
    @counting.awaits(stamp) == (stamp == result.stamp or (old @counting).awaits(stamp))
  }

  Count { stamp: @counting.begin(), time: @time, codes: @ice.roll_call() }
}

pub fn Count.read(self) -> Counted {
  claim result.stamp == @stamp

  Counted { stamp: @stamp, time: @time, census: Census.of(await @codes.read()) }
}

// A count is dropped if it was begun on another disk, before a moon was shattered or merged, or
// before one that has been taken.
pub fn World.finish_count(edit self, counted: Counted) {
  spec is_fresh = (old @counting).awaits(counted.stamp)
  claim @census == if is_fresh { counted.census } else { old @census }
  claim identical(@moons, old @moons) and counting.goes_on(old @counting, @counting)
  claim every stamp: Stamp {
    @counting.awaits(stamp)
      == ((old @counting).awaits(stamp) and (not is_fresh or stamp.number > counted.stamp.number))
  }

  if @counting.finish(counted.stamp) { @take_census(counted.census) }
}

fn World.take_census(edit self, census: Census) {
  if MoonName.all.any(name => census.on_moon(name) > 0 and not @has(name)) {
    panic("the GPU reported ice on a moon that doesn't exist")
  }

  @census = census
}

// Whether this is a count of the world's own past, even if it's too stale to be taken.
pub fn World.is_own(self, counted: Counted) -> Bool { @counting.is_of_this_try(counted.stamp) }

// Of the counts that have been begun, none will ever be shown for this world or its past.
pub spec fn World.has_disowned_every_count(self) -> Bool {
  every stamp: Stamp {
    not @counting.is_of_this_try(stamp) and not @counting.awaits(stamp)
  }
}

pub spec fn World.has_issued(self, stamp: Stamp) -> Bool { @counting.has_issued(stamp) }
