// Makes two moons one, and says all that a merge must do. rules/merger.stet decides which two.
part of world

// What this moon and its nearest neighbor would become, if they can merge.
pub fn World.merger_for(self, name: MoonName) -> Merger? {
  claim if result is some(plan) { fits(plan, @moons) }
  claim if result is some(plan) {
    any chosen in @moons {
      chosen.name == name and any at, other in @moons {
        merger.is_neighbor(at, chosen, @moons) and merger.is_merger_of(plan, chosen, other)
      }
    }
  }

  // It's refused only to a moon that's alone, or too heavy together with its neighbor.
  claim if result is none {
    every chosen in @moons {
      chosen.name != name or @moons.size == 1 or any at, other in @moons {
        merger.is_neighbor(at, chosen, @moons) and chosen.mass + other.mass > 10_000
      }
    }
  }

  selected = try @moons.first_where(moon => moon.name == name)
  Merger.of(selected, try merger.neighbor_of(selected, @moons))
}

// Makes a moon and its nearest neighbor one, which holds the ice of both and is in nobody's hand.
pub fn World.merge(edit self, name: MoonName) {
  spec planned = (old self).merger_for(name)
  claim if planned is none { identical(self, old self) }
  claim if planned is some(done) { has_merged(old self, self, done) }
  claim @time == old @time and counting.goes_on(old @counting, @counting)
  claim every stamp: Stamp {
    @counting.awaits(stamp) == ((old @counting).awaits(stamp) and planned is none)
  }

  plan = @merger_for(name) else return
  if plan.involves(@lifted) { @lifted = none }
  replace_both(edit @moons, plan)
  @ice.hand_over(plan.gone, plan.merged.name)
  @census = @census.after_hand_over(plan.gone, plan.merged.name)
  @counting.drop_all()
}

fn replace_both(edit moons: List<Moon>, plan: Merger) {
  proved require moons.all_distinct(moon => moon.name) and fits(plan, moons)
  claim moons.all_distinct(moon => moon.name) and are_merged(old moons, moons, plan)
  claim never panics

  kept = moons.find_where(moon => moon.name == plan.merged.name) else panic("a moon is missing")
  gone = moons.find_where(moon => moon.name == plan.gone) else panic("a moon is missing")
  moons[kept] = plan.merged
  _ = moons.remove(gone)
}

// The merged moon has the mass of two of these moons, and is no farther in or out than they are.
spec fn fits(plan: Merger, moons: [Moon]) -> Bool {
  plan.gone != plan.merged.name and any a in moons {
    a.name == plan.gone and any b in moons {
      b.name == plan.merged.name
        and plan.merged.mass == a.mass + b.mass
        and min(a.orbit, b.orbit) <= plan.merged.orbit <= max(a.orbit, b.orbit)
    }
  }
}

spec fn are_merged(before: [Moon], after: [Moon], done: Merger) -> Bool {
  after.size == before.size - 1
    and after.sum(moon => Int(moon.mass)) == before.sum(moon => Int(moon.mass))
    and (every moon in after { moon.name != done.gone })
    and (any moon in after { identical(moon, done.merged) })
    and every moon in before {
      done.involves(moon.name) or any kept in after { identical(kept, moon) }
    }
}

pub spec fn has_merged(before: World, after: World, done: Merger) -> Bool {
  (was, now) = (before.census, after.census)
  fits(done, before.moons)
    and are_merged(before.moons, after.moons, done)
    and (every name: MoonName {
      done.involves(name) or now.on_moon(name) == was.on_moon(name)
    })
    and now.on_moon(done.merged.name) == was.on_moon(done.merged.name) + was.on_moon(done.gone)
    and now.in_rings() == was.in_rings()
    and now.on_moons() == was.on_moons()
    and now.fallen == was.fallen
    and now.escaped == was.escaped
    and after.lifted == if done.involves(before.lifted) { none } else { before.lifted }
}
