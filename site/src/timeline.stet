// One disk's present, the moments that are kept of its past, and which of those is shown.
import ./rules/census { Census }
import ./rules/history { History }
import ./rules/moments { Kept }
import ./rules/moon { Moon }
import ./rules/names { MoonName }
import ./world { Count, Counted, Snapshot, World }

// `looking_at` is the place in `moments` of the one that's shown, or none at the present.
// `abandoned` is the present that the visitor last went back from.
pub type Timeline {
  pub readonly present: World,
  pub readonly moments: List<Kept<Snapshot>> = [],
  pub readonly looking_at: Size? = none,
  pub readonly history: History = History(),
  pub readonly abandoned: Snapshot? = none,
}
  claim if @looking_at is some(at) { at < @moments.size }

pub fn Timeline.new(take disk: World) -> Timeline {
  var timeline = Timeline { present: disk }
  timeline.keep_regular()
  timeline
}

pub fn Timeline.shown(self) -> read World {
  if @looking_at is some(at) { @moments[at].state.world } else { @present }
}

// A moment has no figures until its own count is back.
pub fn Timeline.figures(self) -> read Census? {
  if @looking_at is some(at) and not @moments[at].state.is_counted { return none }
  @shown().census
}

// The slider's stops are the moments and then the present.
pub fn Timeline.look_at(edit self, stop: Int) {
  if 0 <= stop < @moments.size {
    @looking_at = stop
    @present.lifted = none
  } else {
    @looking_at = none
  }
}

pub fn Timeline.go_on(edit self) { @go_back_to(@looking_at else return) }

fn Timeline.go_back_to(edit self, at: Size) {
  @looking_at = none
  @abandoned = @present.snapshot()
  @present.go_back_to(@moments[at].state)
  @history.drop_from(@present.time)
  moments.go_back_to(edit @moments, at)
}

// The ice stops at each regular moment on its way, so that it's kept at exactly that time.
pub fn Timeline.pass(edit self, elapsed: Duration) {
  if @looking_at is not none { return }

  end = @present.time + elapsed
  while @present.time < end {
    due = moments.next_regular_after(@present.time)
    @present.advance(min(due, end) - @present.time)
    if due <= end { @keep_regular() }
  }
}

fn Timeline.keep_regular(edit self) {
  snapshot = @present.snapshot()
  moments.keep_regular(edit @moments, @present.time, snapshot)
}

pub fn Timeline.lift(edit self, name: MoonName?) {
  if @looking_at is none { @present.lifted = name }
}

pub fn Timeline.put(edit self, moon: Moon) {
  if @looking_at is none { @present.put(moon) }
}

pub fn Timeline.shatter(edit self, name: MoonName) {
  if @looking_at is none { @present.shatter(name) }
}

// This counts the present, even while a moment is shown.
pub fn Timeline.begin_count(edit self) -> Count { @present.begin_count() }

// The first snapshot whose own count isn't back.
pub fn Timeline.uncounted(self) -> read Snapshot? {
  if @moments.find_where(kept => not kept.state.is_counted) is some(at) {
    return @moments[at].state
  }

  if @abandoned is some(snapshot) and not snapshot.is_counted { snapshot } else { none }
}

// Each part takes a count only if the stamp shows that it's its own.
pub fn Timeline.finish_count(edit self, counted: Counted) {
  for edit kept in @moments { kept.state.finish_count(counted) }
  if edit @abandoned is some(snapshot) { snapshot.finish_count(counted) }
  if @present.is_own(counted) { @history.add(counted.time, counted.census.densities()) }
  @present.finish_count(counted)
}
