// One disk's present, the moments that are kept of its past, and which of those is shown.
import ./rules/census { Census }
import ./rules/history { History }
import ./rules/moments { Change, Deed, Kept }
import ./rules/moon { Moon }
import ./rules/names { MoonName }
import ./world { Count, Counted, Snapshot, World }

// One step of a moon's slider, by the wall's clock.
data Slide { moon: MoonName, deed: Deed, at: MonotonicTime }

// `looking_at` is the place in `moments` of the one that's shown, or none at the present.
// `abandoned` is the present that the visitor last went back from.
pub type Timeline {
  pub readonly present: World,
  pub readonly moments: List<Kept<Snapshot>> = [],
  pub readonly looking_at: Size? = none,
  pub readonly history: History = History(),
  pub readonly abandoned: Snapshot? = none,
  before_drag: Snapshot? = none,
  last_slide: Slide? = none,
}
  claim if @looking_at is some(at) { at < @moments.size }

pub fn Timeline.new(take disk: World) -> Timeline {
  var timeline = Timeline { present: disk }
  timeline.keep_regular()
  timeline
}

pub fn Timeline.shown(self) -> read World {
  if @looking_at is some(at) { @moments[at].state.world } else { @present }
}

pub fn Timeline.next_change(self) -> Change? { @moments[try @looking_at].change }

// A moment has no figures until its own count is back.
pub fn Timeline.figures(self) -> read Census? {
  if @looking_at is some(at) and not @moments[at].state.is_counted { return none }
  @shown().census
}

// The slider's stops are the moments and then the present.
pub fn Timeline.look_at(edit self, stop: Int) {
  if 0 <= stop < @moments.size {
    @looking_at = stop
    @call_off_drags()
  } else {
    @looking_at = none
  }
}

fn Timeline.call_off_drags(edit self) {
  @present.lifted = none
  (@before_drag, @last_slide) = (none, none)
}

pub fn Timeline.go_on(edit self) { @go_back_to(@looking_at else return) }

pub fn Timeline.can_undo(self) -> Bool {
  @looking_at is none and moments.latest_change(@moments) is not none
}

pub fn Timeline.undo(edit self) {
  if @looking_at is none { @go_back_to(moments.latest_change(@moments) else return) }
}

fn Timeline.go_back_to(edit self, at: Size) {
  @looking_at = none
  @call_off_drags()
  @abandoned = @present.snapshot()
  @present.go_back_to(@moments[at].state)
  @history.drop_from(@present.time)
  moments.go_back_to(edit @moments, at)
}

// The ice stops at each regular moment on its way, so that it's kept at exactly that time.
pub fn Timeline.pass(edit self, elapsed: Duration) {
  if @looking_at is not none { return }

  end = @present.time + elapsed
  while @present.time < end {
    due = moments.next_regular_after(@present.time)
    @present.advance(min(due, end) - @present.time)
    if due <= end { @keep_regular() }
  }
}

fn Timeline.keep_regular(edit self) {
  snapshot = @present.snapshot()
  moments.keep_regular(edit @moments, @present.time, snapshot)
}

// The ice feels a drag from its start, but it isn't a change unless the moon is put down.
pub fn Timeline.lift(edit self, name: MoonName?) {
  if @looking_at is not none or name == @present.lifted { return }
  @before_drag = if name is none { none } else { @present.snapshot() }
  @present.lifted = name
}

pub fn Timeline.put(edit self, moon: Moon) {
  if @looking_at is not none { return }
  if @present.lifted != moon.name { @before_drag = none }
  @keep_change(moon.name, if @present.has(moon.name) { :moved } else { :added })
  @present.put(moon)
}

// A slider's step joins the change before it in the middle of a drag, or within a second of the
// last.
pub fn Timeline.slide(edit self, moon: Moon, deed: Deed, at: MonotonicTime, is_mid_drag: Bool) {
  if @looking_at is not none { return }
  is_soon =
    @last_slide is some(last) and last.moon == moon.name and last.deed == deed and at - last.at < 1s
  @before_drag = none
  if not (is_mid_drag or is_soon) { @keep_change(moon.name, deed) }
  @last_slide = Slide { moon: moon.name, deed, at }
  @present.put(moon)
}

pub fn Timeline.shatter(edit self, name: MoonName) {
  if @looking_at is not none or not @present.has(name) { return }
  @before_drag = none
  @keep_change(name, :shattered)
  @present.shatter(name)
}

// Any other change discards `before_drag` first, or undoing the drag would take that back too.
fn Timeline.keep_change(edit self, moon: MoonName, deed: Deed) {
  before = @before_drag.take() else @present.snapshot()
  change = Change { moon, deed, ended: @present.time }
  moments.keep_change(edit @moments, before.world.time, change, before)
  @last_slide = none
}

// This counts the present, even while a moment is shown.
pub fn Timeline.begin_count(edit self) -> Count { @present.begin_count() }

// The first snapshot whose own count isn't back.
pub fn Timeline.uncounted(self) -> read Snapshot? {
  if @moments.find_where(kept => not kept.state.is_counted) is some(at) {
    return @moments[at].state
  }

  if @abandoned is some(snapshot) and not snapshot.is_counted { snapshot } else { none }
}

// Each part takes a count only if the stamp shows that it's its own.
pub fn Timeline.finish_count(edit self, counted: Counted) {
  for edit kept in @moments { kept.state.finish_count(counted) }
  if edit @abandoned is some(snapshot) { snapshot.finish_count(counted) }
  if @present.is_own(counted) { @history.add(counted.time, counted.census.densities()) }
  @present.finish_count(counted)
}
