import ./world { Disks }

const pan = Moon { name: :pan, orbit: 120_000, mass: 1000 }

fn start(moons: [Moon]) -> Timeline {
  var disks = Disks()
  Timeline(disks.start(moons))
}

fn Timeline.count_everything(edit self) {
  while @uncounted()?.begin_count() is some(count) { @finish_count(await count.read()) }
  @finish_count(await @begin_count().read())
}

fn Timeline.pick_up(edit self, name: MoonName) {
  @grab_moon(name)
  @lift_moon()
}

fn Timeline.stops(self) -> List<Duration> { @moments.map(kept => kept.time) + [@present.time] }

fn count_of(world: World) -> Census { Census.of(world.ice.roll_call().items()) }

fn are_alike(a: World, b: World) -> Bool {
  a.ice.chunks.items() == b.ice.chunks.items() and a.moons == b.moons and a.time == b.time
}

test "a moment has its own ice, moons and figures, and looking back changes nothing" {
  set_time_limit(4m)
  var timeline = start([pan]), disks = Disks(), twin = disks.start([pan])
  first = copy twin
  twin.advance(15s)

  // The latest count is of an earlier time, and the moment falls in the middle of a frame.
  timeline.pass(14s)
  timeline.count_everything()
  timeline.pass(2s)
  expect timeline.stops() == [0s, 15s, 16s]
  timeline.look_at(1)
  expect timeline.figures() is none

  timeline.count_everything()
  left = copy timeline.present
  for (stop, world) in [(1, twin), (0, first), (1, twin), (2, left)] {
    timeline.look_at(stop)
    if stop < 2 {
      timeline.pass(1s)
      timeline.pick_up(:pan)
      timeline.put(Moon { ..pan, name: :atlas })
      timeline.shatter(:pan)
    }

    timeline.count_everything()
    expect are_alike(timeline.shown(), world) and timeline.figures() == count_of(world)
    expect timeline.shown().orbiting_moons() == world.moons
  }

  expect timeline.stops() == [0s, 15s, 16s]
}

test "a moment of one disk doesn't take a count of another's" {
  var disks = Disks(), earlier = Timeline(disks.start([pan])), timeline = Timeline(disks.start([]))
  count = earlier.uncounted()?.begin_count() else panic("there's nothing to count")
  timeline.finish_count(await count.read())
  expect timeline.uncounted() is not none and timeline.history.rows.is_empty()
}

test "a count that's begun before she looks back is shown neither then nor after she goes on" {
  set_time_limit(4m)
  var timeline = start([])
  timeline.pass(20s)
  timeline.put(pan)
  timeline.pass(30s)
  timeline.count_everything()
  late = await timeline.begin_count().read()
  expect late.census.on_moon(:pan) > 100

  timeline.look_at(1)
  expect timeline.figures()?.on_moons() == 0 and timeline.shown().moons.is_empty()
  moment = copy timeline.shown()
  timeline.go_on()

  // It's still stale after as many counts have been begun as before.
  for _ in 0..10 {
    timeline.finish_count(late)
    expect are_alike(timeline.present, moment) and timeline.figures() == moment.census
    expect timeline.history.rows.map(row => row.time) == [0s]
    _ = timeline.begin_count()
  }

  timeline.put(pan)
  timeline.pass(1s)
  timeline.count_everything()
  expect timeline.figures() == count_of(timeline.present) and timeline.present.census.on_moons() > 0
  expect timeline.history.rows.last()?.time == 16s
  expect timeline.abandoned?.world.time == 50s and timeline.abandoned?.world.census == late.census
}

// What the visitor would be offered, from the latest change back.
fn Timeline.undo_all(edit self) -> List<(Duration, List<(Int, Int)>)> {
  var seen = List<(Duration, List<(Int, Int)>)>()
  while @can_undo() {
    @undo()
    seen.push(
      (@present.time, @present.orbiting_moons().map(moon => (Int(moon.orbit), Int(moon.mass))))
    )
  }

  seen
}

test "undoing a shattering gives the moon back just the ice that it had" {
  var timeline = start([pan])
  timeline.pass(1s)
  before = copy timeline.present
  timeline.shatter(:pan)
  timeline.put(pan)
  timeline.pass(1s)
  timeline.count_everything()
  timeline.undo()
  expect timeline.present.moons.is_empty() and timeline.figures()?.on_moons() == 0
  timeline.undo()
  expect are_alike(timeline.present, before) and timeline.figures() == count_of(before)
  expect timeline.stops() == [0s, 1s] and not timeline.can_undo()
}

test "a merge is one change, and undoing it gives each moon back its own ice" {
  var timeline = start([pan, Moon { name: :atlas, orbit: 100_000, mass: 3000, angle: 3.0 }])
  timeline.pass(1s)
  before = copy timeline.present
  expect timeline.merge(:pan) is not none
  timeline.pass(1s)
  timeline.count_everything()
  expect timeline.stops() == [0s, 1s, 2s] and timeline.present.moons.size == 1

  timeline.look_at(1)
  expect timeline.next_change() == Change { moon: :pan, deed: :merged(:atlas), ended: 1s }
  expect timeline.merge(:pan) is none
  timeline.look_at(2)
  timeline.undo()
  expect are_alike(timeline.present, before) and timeline.figures() == count_of(before)
  expect timeline.present.census.on_moon(:pan) > 100 and not timeline.can_undo()
}

test "a merge calls off a drag of either moon, but not of a third" {
  lifted: MoonName = each(:pan, :atlas, :mimas)
  mimas = Moon { name: :mimas, orbit: 200_000, mass: 5 }
  var timeline = start([pan, Moon { ..pan, name: :atlas, orbit: 100_000 }, mimas])
  timeline.pick_up(lifted)
  timeline.pass(100ms)
  expect timeline.merge(:pan) is not none
  expect timeline.present.lifted == if lifted is :mimas { lifted } else { none }
  expect timeline.held_moon == timeline.present.lifted

  timeline.pass(100ms)
  timeline.put(Moon { ..mimas, orbit: 90_000 })
  expect timeline.undo_all() == [
    (200ms, [(110_000, 2000), (200_000, 5)]),
    (100ms, [(120_000, 1000), (100_000, 1000), (200_000, 5)]),
  ]
}

test "one slider's steps are one change if they're under a second apart, or in one drag" {
  var timeline = start([pan]), moon = pan
  began = Clock.monotonic()
  steps: List<(Deed, Duration, Int?)> = [
    (:given_mass, 0s, none),
    (:given_mass, 999ms, none),
    (:given_mass, 1998ms, none),
    (:given_mass, 2998ms, none),
    (:moved, 3s, 1),
    (:moved, 9s, 1),
    (:moved, 20s, 1),
  ]

  for (deed, after, pointer) in steps {
    if after == 3s { timeline.press_slider(1) }
    if deed is :moved { moon.orbit += 100 } else { moon.mass += 1 }
    timeline.slide(moon, deed, began + after, pointer)
  }

  expect timeline.present.moons == [moon]
  expect timeline.undo_all()
    == [(0s, [(120_000, 1004)]), (0s, [(120_000, 1003)]), (0s, [(120_000, 1000)])]
}

test "a drag sets nothing after another change, until it's pressed again as a change of its own" {
  var timeline = start([pan])
  began = Clock.monotonic()
  timeline.press_slider(1)
  timeline.slide(Moon { ..pan, mass: 1 }, :given_mass, began, 1)
  timeline.slide(Moon { ..pan, mass: 1, orbit: 90_000 }, :moved, began + 2s, none)
  for mass in [2, 3, 4] {
    if mass > 2 { timeline.press_slider(1) }
    timeline.slide(Moon { ..pan, mass, orbit: 90_000 }, :given_mass, began + 2s * mass, 1)
  }

  expect timeline.undo_all().map(seen => seen.1[0])
    == [(90_000, 3), (90_000, 1), (120_000, 1), (120_000, 1000)]
}

test "a quick step joins a drag that has been let go, but not one that it cuts in on" {
  var timeline = start([pan])
  is_let_go = each(true, false)
  timeline.press_slider(1)
  timeline.slide(Moon { ..pan, mass: 1 }, :given_mass, Clock.monotonic(), 1)
  if is_let_go { timeline.release_slider(1) }
  timeline.slide(Moon { ..pan, mass: 2 }, :given_mass, Clock.monotonic(), none)
  expect timeline.undo_all().size == if is_let_go { 1 } else { 2 }
}

test "a slider's step just after an undo, or another moon's step, is a change of its own" {
  atlas = Moon { ..pan, name: :atlas }
  var timeline = start([pan, atlas])
  for moon in [pan, atlas] {
    timeline.slide(Moon { ..moon, mass: 1 }, :given_mass, Clock.monotonic(), none)
  }

  timeline.undo()
  timeline.slide(Moon { ..atlas, mass: 2 }, :given_mass, Clock.monotonic(), none)
  expect timeline.undo_all().size == 2
}

test "a drag is undone to its start, and a moment in the middle of it has the moon's old orbit" {
  set_time_limit(4m)
  var timeline = start([pan])
  timeline.pass(14s)
  before = copy timeline.present
  for _ in 0..2 {
    timeline.pick_up(:pan)
    timeline.pass(1s)
  }

  timeline.put(Moon { ..pan, orbit: 90_000 })
  timeline.release_moon()
  expect timeline.stops() == [0s, 14s, 15s, 16s]

  var other = copy timeline
  other.look_at(2)
  expect other.shown().orbiting_moons().map(moon => moon.orbit) == [120_000]
  other.go_on()
  expect other.present.lifted is none and not other.can_undo()

  timeline.undo()
  expect are_alike(timeline.present, before) and timeline.stops() == [0s, 14s]
}

test "a drag that's called off is no change, and one that's interrupted is undone by itself" {
  var timeline = start([pan])
  timeline.pick_up(:pan)
  timeline.pass(100ms)
  timeline.release_moon()
  expect not timeline.can_undo()

  timeline.pick_up(:pan)
  timeline.pass(100ms)
  timeline.slide(Moon { ..pan, mass: 5 }, :given_mass, Clock.monotonic(), none)
  timeline.pass(100ms)
  timeline.put(Moon { ..pan, orbit: 90_000, mass: 5 })
  expect timeline.undo_all() == [(300ms, [(120_000, 5)]), (200ms, [(120_000, 1000)])]
}

// With only two names, steps often meet the same moon.
type Few = MoonName where it is :pan | :tethys

type Step =
  | put(Few)
  | shatter(Few)
  | merge(Few)
  | pass_time
  | count_the_present
  | count_a_moment
  | finish_count(which: u8)
  | look_at(stop: u8)
  | go_on
  | undo

type Steps = List<Step> where it.size <= 20

// A slow, plain timeline, for a run that's too short for a second regular moment. `past_counts` has
// every count that the present could truthfully show, and each moment has those that it had then.
data Plain { world: World, past_counts: List<Census> }
data Model { present: Plain, moments: List<Plain>, looking_at: Int? = none }

fn Model.keep_change(edit self) {
  @moments.push(@present)
  if @moments.size > 9 { _ = @moments.remove(1) }
}

fn Model.go_back_to(edit self, at: Int) {
  (@present, @looking_at) = (copy @moments[at], none)
  @moments.truncate(max(at, 1))
}

fn Model.follow(edit self, step: Step) {
  is_now = @looking_at is none
  match step {
    :put(name) if is_now => {
      @keep_change()
      @present.world.put(Moon { ..pan, name, angle: F64(Int(name)) })
    }
    :shatter(name) if is_now and @present.world.has(name) => {
      @keep_change()
      @present.world.shatter(name)
      @present.past_counts = @present.past_counts.map(census => census.after_spill(name))
    }
    :merge(name) if is_now and @present.world.merger_for(name) is some(plan) => {
      @keep_change()
      @present.world.merge(name)
      @present.past_counts =
        @present.past_counts.map(census => census.after_hand_over(plan.gone, plan.merged.name))
    }
    :pass_time if is_now => @present.world.advance(40ms)
    :look_at(stop) => @looking_at = if stop % 4 < @moments.size { Int(stop % 4) } else { none }
    :go_on => if @looking_at is some(at) { @go_back_to(at) }
    :undo if is_now and @moments.size > 1 => @go_back_to(@moments.size - 1)
    else => {}
  }

  @present.past_counts.push(count_of(@present.world))
}

test "each time shows only its own ice and figures, however late the counts come" (steps: Steps) {
  set_time_limit(8m)
  var timeline = start([]), begun = List<Counted>()
  first = Plain {
    world: timeline.present,
    past_counts: [timeline.present.census, count_of(timeline.present)],
  }

  var model = Model { present: first, moments: [first] }
  with_ice: List<Step> = [:put(:pan), :pass_time, :count_the_present, :put(:tethys), :pass_time]
  for step in with_ice + steps {
    model.follow(step)
    match step {
      :put(name) => timeline.put(Moon { ..pan, name, angle: F64(Int(name)) })
      :shatter(name) => timeline.shatter(name)
      :merge(name) => _ = timeline.merge(name)
      :pass_time => timeline.pass(40ms)
      :count_the_present => begun.push(await timeline.begin_count().read())
      :count_a_moment => if timeline.uncounted()?.begin_count() is some(count) {
        begun.push(await count.read())
      }
      :finish_count(which) => timeline.finish_count(begun[Int(which) % begun.size])
      :look_at(stop) => timeline.look_at(stop % 4)
      :go_on => timeline.go_on()
      :undo => timeline.undo()
    }

    expect timeline.looking_at == model.looking_at and timeline.moments.size == model.moments.size
    expect are_alike(timeline.present, model.present.world)
    expect model.present.past_counts.has(timeline.present.census)
    for row in timeline.history.rows {
      expect row.time <= model.present.world.time
      expect model.present.past_counts.any(census => census.densities() == row.densities)
    }
  }

  timeline.count_everything()
  for at, moment in model.moments {
    timeline.look_at(at)
    expect are_alike(timeline.shown(), moment.world)
      and timeline.figures() == count_of(moment.world)
  }
}
