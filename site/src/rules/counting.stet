// Tells a fresh count of the ice from a stale one, however many are under way.

// Each disk's counts are numbered in the order that they were begun.
pub type Stamp { pub readonly disk: Int, pub readonly number: Int }

// The counts before `first_fresh` are stale, and those before `first_of_try` were begun before the
// visitor last went back. The numbers only go up.
pub type Counting {
  pub readonly disk: Int,
  first_of_try: Int = 0,
  first_fresh: Int = 0,
  begun: Int = 0,
}
  claim @first_of_try <= @first_fresh <= @begun

pub fn Counting.new(disk: Int) -> Counting { Counting { disk } }

pub spec fn Counting.has_issued(self, stamp: Stamp) -> Bool {
  stamp.disk == @disk and stamp.number < @begun
}

// Whether this count would be taken if it came back now.
pub fn Counting.awaits(self, stamp: Stamp) -> Bool {
  claim if result { stamp.disk == @disk and @has_issued(stamp) }

  stamp.disk == @disk and @first_fresh <= stamp.number < @begun
}

pub fn Counting.is_of_this_try(self, stamp: Stamp) -> Bool {
  stamp.disk == @disk and @first_of_try <= stamp.number < @begun
}

// No stamp is issued twice, a count that has gone stale is never fresh again, and one from an
// abandoned try never passes for this try's.
pub spec fn goes_on(before: Counting, after: Counting) -> Bool {
  after.disk == before.disk and every stamp: Stamp {
    if before.has_issued(stamp) {
      after.has_issued(stamp)
        and (before.awaits(stamp) or not after.awaits(stamp))
        and (before.is_of_this_try(stamp) or not after.is_of_this_try(stamp))
    }
  }
}

pub fn Counting.begin(edit self) -> Stamp {
  @begun += 1
  Stamp { disk: @disk, number: @begun - 1 }
}

// Returns false if the count is stale. Otherwise it makes those that were begun before it stale.
pub fn Counting.finish(edit self, stamp: Stamp) -> Bool {
  if not @awaits(stamp) { return false }
  @first_fresh = stamp.number + 1
  true
}

pub fn Counting.drop_all(edit self) { @first_fresh = @begun }

pub fn Counting.try_again(edit self) { (@first_of_try, @first_fresh) = (@begun, @begun) }
