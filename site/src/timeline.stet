// One disk's present, the moments that are kept of its past, and which of those is shown. The drags
// that are under way on it are in timeline/drags.stet.
import ./finding { Finding }
import ./rules/census { Census }
import ./rules/credit
import ./rules/history { History }
import ./rules/merger { Merger }
import ./rules/moments { Change, Deed, Kept }
import ./rules/moon { Moon }
import ./rules/names { MoonName }
import ./world { Count, Counted, Snapshot, World }

part timeline/drags

// `looking_at` is the place in `moments` of the one that's shown, or none at the present.
// `abandoned` is the present that the visitor last went back from.
pub type Timeline {
  pub readonly present: World,
  pub readonly moments: List<Kept<Snapshot>> = [],
  pub readonly looking_at: Size? = none,
  pub readonly history: History = History(),
  pub readonly abandoned: Snapshot? = none,

  // The moon that's in the visitor's hand, from the tray or from its orbit, until that drag ends.
  pub readonly held_moon: MoonName? = none,

  // What an undo of the moon's drag would go back to, unless another change has come between.
  before_drag: Snapshot? = none,

  // The presses on Mass and Orbit that nothing has ended, by the pointer's id.
  slider_presses: Map<Int, SliderPress> = Map(),
  last_slide: Slide? = none,
}
  claim if @looking_at is some(at) { at < @moments.size }
  claim moments.is_tidy(@moments, @present.time)
  claim every kept in @moments {
    kept.time == kept.state.world.time and @present.has_issued(kept.state.stamp)
  }
  // No two moments could take the same count.
  claim every later in 0..@moments.size {
    every earlier in 0..later { @moments[earlier].state.stamp != @moments[later].state.stamp }
  }
  claim if @before_drag is some(before) {
    before.world.time <= @present.time
      and @present.has_issued(before.stamp)
      and every kept in @moments { kept.state.stamp != before.stamp }
  }
  claim if @last_slide is some(last) { moments.ends_with(@moments, last.moon, last.deed) }
  claim if @looking_at is not none { @slider_presses.is_empty() and @held_moon is none }

pub fn Timeline.new(take disk: World) -> Timeline {
  claim result.slider_presses.is_empty() and result.held_moon is none

  var timeline = Timeline { present: disk }
  timeline.keep_regular()
  timeline
}

pub fn Timeline.shown(self) -> read World {
  if @looking_at is some(at) { @moments[at].state.world } else { @present }
}

pub fn Timeline.next_change(self) -> Change? { @moments[try @looking_at].change }

// A moment has no figures until its own count is back.
pub fn Timeline.figures(self) -> read Census? {
  if @looking_at is some(at) and not @moments[at].state.is_counted { return none }
  @shown().census
}

pub fn Timeline.touch(self, km: Int, slack: Int) -> Finding? {
  claim (result is none) == (@figures() is none)
  claim if result is some(:gap(gap, verdict)) {
    credit.is_fair(verdict, gap, @shown().orbiting_moons())
  }

  // A moon from another time is never blamed.
  claim if result is some(:gap(_, some(found))) { @shown().has(found.moon) }

  Finding.at(km, slack, (try @figures()).densities(), @shown().orbiting_moons())
}

// The slider's stops are the moments and then the present.
pub fn Timeline.look_at(edit self, stop: Int) {
  claim identical(@moments, old @moments) and identical(@history, old @history)
  claim world.is_same_scene(@present, old @present) and @present.census == old @present.census
  claim if 0 <= stop < @moments.size {
    identical(@shown(), @moments[stop].state.world)
  } else {
    identical(@shown(), @present)
  }

  if 0 <= stop < @moments.size {
    @interrupt_drags(:another_time)
    @looking_at = stop
  } else {
    @interrupt_drags(:choosing_now)
    @looking_at = none
  }
}

pub fn Timeline.go_on(edit self) {
  claim if old @looking_at is some(at) {
    went_back(old self, self, at)
  } else {
    identical(self, old self)
  }

  @go_back_to(@looking_at else return)
}

pub fn Timeline.can_undo(self) -> Bool {
  @looking_at is none and moments.latest_change(@moments) is not none
}

pub fn Timeline.undo(edit self) {
  claim if not (old self).can_undo() { identical(self, old self) }
  claim if (old self).can_undo() {
    moments.latest_change(old @moments) is some(at) and went_back(old self, self, at)
  }

  if @looking_at is none { @go_back_to(moments.latest_change(@moments) else return) }
}

spec fn is_among(kept: Kept<Snapshot>, others: [Kept<Snapshot>]) -> Bool {
  any other in others { identical(kept, other) }
}

// That moment is the present, and nothing later is left, among the moments or on the strip.
spec fn went_back(before: Timeline, after: Timeline, at: Int) -> Bool {
  then = before.moments[at].state.world
  after.looking_at is none
    and world.is_same_scene(after.present, then)
    and after.present.census == then.census
    and after.present.has_disowned_every_count()
    and after.slider_presses.is_empty()
    and after.held_moon is none
    and (every row in after.history.rows { row.time < then.time })
    and (every kept in after.moments { is_among(kept, before.moments[..=at]) })
    and after.abandoned is some(left)
    and world.is_same_scene(left.world, before.present)
}

fn Timeline.go_back_to(edit self, at: Size) {
  require at < @moments.size
  claim went_back(old self, self, at)

  @looking_at = none
  @interrupt_drags(:another_time)
  @abandoned = @present.snapshot()
  @present.go_back_to(@moments[at].state)
  @history.drop_from(@present.time)
  moments.go_back_to(edit @moments, at)
}

// The ice stops at each regular moment on its way, so that it's kept at exactly that time.
pub fn Timeline.pass(edit self, elapsed: Duration) {
  claim if old @looking_at is not none { identical(self, old self) }
  claim every kept in @moments {
    kept.time > old @present.time or is_among(kept, old @moments)
  }

  if @looking_at is not none { return }

  end = @present.time + elapsed
  while @present.time < end {
    invariant @looking_at is none and @present.time >= old @present.time

    due = moments.next_regular_after(@present.time)
    @present.advance(min(due, end) - @present.time)
    if due <= end { @keep_regular() }
  }
}

fn Timeline.keep_regular(edit self) {
  require @looking_at is none
  claim @looking_at is none and @present.time == old @present.time
  claim every kept in @moments { kept.time == @present.time or is_among(kept, old @moments) }

  snapshot = @present.snapshot()
  moments.keep_regular(edit @moments, @present.time, snapshot)
}

// The newest moment is a change's, and is the present as it was. The others are untouched.
spec fn kept_a_change(before: Timeline, after: Timeline) -> Bool {
  after.moments.last() is some(newest)
    and newest.change is not none
    and world.is_same_scene(newest.state.world, before.present)
    and every at in 0..after.moments.size - 1 { is_among(after.moments[at], before.moments) }
}

pub fn Timeline.put(edit self, moon: Moon) {
  claim if old @looking_at is not none { identical(self, old self) }
  claim if old @looking_at is none and old @present.lifted != moon.name {
    kept_a_change(old self, self)
  }

  claim @slider_presses.is_empty()

  if @looking_at is not none { return }
  deed: Deed = if @present.has(moon.name) { :moved } else { :added }
  @keep_change(moon.name, deed, was_dragged: @present.lifted == moon.name)
  @present.put(moon)
}

pub fn Timeline.shatter(edit self, name: MoonName) {
  claim if old @looking_at is not none { identical(self, old self) }
  claim if old @looking_at is none and (old @present).has(name) {
    kept_a_change(old self, self)
      and @slider_presses.is_empty()
      and @held_moon == if old @held_moon == name { none } else { old @held_moon }
  }

  if @looking_at is not none or not @present.has(name) { return }
  @keep_change(name, :shattered)
  @present.shatter(name)
}

pub fn Timeline.merge(edit self, name: MoonName) -> Merger? {
  claim if old @looking_at is not none { result is none }
  claim if old @looking_at is none { identical(result, (old @present).merger_for(name)) }
  claim if result is none { identical(self, old self) }
  claim if result is some(done) {
    kept_a_change(old self, self)
      and world.has_merged(old @present, @present, done)
      and @slider_presses.is_empty()
      and @held_moon == if done.involves(old @held_moon) { none } else { old @held_moon }
  }

  claim @present.time == old @present.time

  if @looking_at is not none { return none }
  plan = try @present.merger_for(name)
  @keep_change(plan.gone, :merged(plan.merged.name))
  @present.merge(name)
  plan
}

// A change's moment is from just before it, or from when its moon was lifted if it `was_dragged`.
fn Timeline.keep_change(edit self, moon: MoonName, deed: Deed, was_dragged: Bool = false) {
  require @looking_at is none

  when_lifted = if was_dragged { @before_drag.take() } else { none }
  @interrupt_drags(:change(moon, deed))
  before = when_lifted else @present.snapshot()
  change = Change { moon, deed, ended: @present.time }
  moments.keep_change(edit @moments, before.world.time, change, before)
}

// This counts the present, even while a moment is shown.
pub fn Timeline.begin_count(edit self) -> Count {
  claim identical(@moments, old @moments)
    and every kept in @moments { not result.is_for(kept.state) }

  @present.begin_count()
}

// The first snapshot whose own count isn't back.
pub fn Timeline.uncounted(self) -> read Snapshot? {
  if @moments.find_where(kept => not kept.state.is_counted) is some(at) {
    return @moments[at].state
  }

  if @abandoned is some(snapshot) and not snapshot.is_counted { snapshot } else { none }
}

// Each part takes a count only if the stamp shows that it's its own.
pub fn Timeline.finish_count(edit self, counted: Counted) {
  claim @moments.size == old @moments.size and every at, kept in @moments {
    world.takes_only_its_own((old @moments)[at].state, kept.state, counted)
  }

  claim world.is_same_scene(@present, old @present) and @looking_at == old @looking_at
  claim if not (old @present).is_own(counted) {
    @present.census == old @present.census and identical(@history, old @history)
  }

  for edit kept in @moments { kept.state.finish_count(counted) }
  if edit @abandoned is some(snapshot) { snapshot.finish_count(counted) }
  if @present.is_own(counted) { @history.add(counted.time, counted.census.densities()) }
  @present.finish_count(counted)
}
