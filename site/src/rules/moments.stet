// Decides which moments are kept. A list of them is in the order that they happened.
import ./clock
import ./names { MoonName }

const most_changes = 8

pub type Deed = added | moved | shattered | given_mass | merged(into: MoonName)

pub fn Deed.words(self) -> Text {
  match self {
    :added => "was added"
    :moved => "was moved"
    :shattered => "was shattered"
    :given_mass => "had its mass set"
    :merged(into) => "was merged into {into.title}"
  }
}

// A moon's drag has `ended` later than its moment, which is from when it began.
pub data Change { moon: MoonName, deed: Deed, ended: Duration }

// A moment is regular if it has no `change`, and otherwise it's from just before that.
pub data Kept<T> { time: Duration, change: Change?, state: T }

pub spec fn is_tidy<T>(moments: [Kept<T>], now: Duration) -> Bool {
  moments.count(kept => kept.change is not none) <= 8
    and (every kept in moments { kept.time <= now })
    and every later in 0..moments.size {
      every earlier in 0..later { moments[earlier].time <= moments[later].time }
    }
}

fn spacing_at(time: Duration) -> Duration { clock.spacing(time, 15s, 16) }

pub fn next_regular_after(time: Duration) -> Duration {
  time.round_down(spacing_at(time)) + spacing_at(time)
}

pub fn keep_regular<T>(edit moments: List<Kept<T>>, now: Duration, take state: T) {
  claim if is_tidy(old moments, now) { is_tidy(moments, now) }

  spacing = spacing_at(now)
  moments.retain(kept => kept.change is not none or kept.time == kept.time.round_down(spacing))
  moments.push(Kept { time: now, change: none, state })
}

pub fn keep_change<T>(edit moments: List<Kept<T>>, time: Duration, change: Change, take state: T) {
  claim if is_tidy(old moments, change.ended) and time <= change.ended {
    is_tidy(moments, change.ended)
  }

  if moments.count(kept => kept.change is not none) >= most_changes {
    if moments.find_where(kept => kept.change is not none) is some(oldest) {
      _ = moments.remove(oldest)
    }
  }

  place = moments.find_where(kept => kept.time > time) else moments.size
  moments.insert(place, Kept { time, change, state })
}

pub fn latest_change<T>(moments: [Kept<T>]) -> Int? {
  moments.find_last_where(kept => kept.change is not none)
}

// The latest change, which is the one that would be undone, did this to that moon.
pub spec fn ends_with<T>(moments: [Kept<T>], moon: MoonName, deed: Deed) -> Bool {
  any at, kept in moments {
    kept.change is some(change)
      and change.moon == moon
      and change.deed == deed
      and every later in at + 1..moments.size { moments[later].change is none }
  }
}

// Drops all that came after one moment, and that moment too if it's a change's.
pub fn go_back_to<T>(edit moments: List<Kept<T>>, at: Int) {
  require 0 <= at < moments.size
  claim every now: Duration {
    if is_tidy(old moments, now) { is_tidy(moments, (old moments)[at].time) }
  }

  if moments[at].change is not none { return moments.truncate(at) }

  // A drag that was still under way then has now been called off.
  time = moments[at].time
  moments.truncate(at + 1)
  moments.retain(kept => kept.change is none or kept.change is some(change) and change.ended < time)

  // Without this step, the proof takes a long search.
  prove moments.count(kept => kept.change is not none)
    <= (old moments).count(kept => kept.change is not none)
}
