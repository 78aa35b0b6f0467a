import ./world { Disks }

const pan = Moon { name: :pan, orbit: 120_000, mass: 1000 }

fn start(moons: [Moon]) -> Timeline {
  var disks = Disks()
  Timeline(disks.start(moons))
}

fn Timeline.count_everything(edit self) {
  while @uncounted()?.begin_count() is some(count) { @finish_count(await count.read()) }
  @finish_count(await @begin_count().read())
}

fn Timeline.stops(self) -> List<Duration> { @moments.map(kept => kept.time) + [@present.time] }

fn count_of(world: World) -> Census { Census.of(world.ice.roll_call().items()) }

fn are_alike(a: World, b: World) -> Bool {
  a.ice.chunks.items() == b.ice.chunks.items() and a.moons == b.moons and a.time == b.time
}

test "a moment has its own ice, moons and figures, and looking back changes nothing" {
  set_time_limit(4m)
  var timeline = start([pan]), disks = Disks(), twin = disks.start([pan])
  first = copy twin
  twin.advance(15s)

  // The latest count is of an earlier time, and the moment falls in the middle of a frame.
  timeline.pass(14s)
  timeline.count_everything()
  timeline.pass(2s)
  expect timeline.stops() == [0s, 15s, 16s]
  timeline.look_at(1)
  expect timeline.figures() is none

  timeline.count_everything()
  left = copy timeline.present
  for (stop, world) in [(1, twin), (0, first), (1, twin), (2, left)] {
    timeline.look_at(stop)
    if stop < 2 {
      timeline.pass(1s)
      timeline.lift(:pan)
      timeline.put(Moon { ..pan, name: :atlas })
      timeline.shatter(:pan)
    }

    timeline.count_everything()
    expect are_alike(timeline.shown(), world) and timeline.figures() == count_of(world)
    expect timeline.shown().orbiting_moons() == world.moons
  }

  expect timeline.stops() == [0s, 15s, 16s]
}

test "a moment of one disk doesn't take a count of another's" {
  var disks = Disks(), earlier = Timeline(disks.start([pan])), timeline = Timeline(disks.start([]))
  count = earlier.uncounted()?.begin_count() else panic("there's nothing to count")
  timeline.finish_count(await count.read())
  expect timeline.uncounted() is not none and timeline.history.rows.is_empty()
}

test "a count that's begun before she looks back is shown neither then nor after she goes on" {
  set_time_limit(4m)
  var timeline = start([])
  timeline.pass(20s)
  timeline.put(pan)
  timeline.pass(30s)
  timeline.count_everything()
  late = await timeline.begin_count().read()
  expect late.census.on_moon(:pan) > 100

  timeline.look_at(1)
  expect timeline.figures()?.on_moons() == 0 and timeline.shown().moons.is_empty()
  moment = copy timeline.shown()
  timeline.go_on()

  // It's still stale after as many counts have been begun as before.
  for _ in 0..10 {
    timeline.finish_count(late)
    expect are_alike(timeline.present, moment) and timeline.figures() == moment.census
    expect timeline.history.rows.map(row => row.time) == [0s]
    _ = timeline.begin_count()
  }

  timeline.put(pan)
  timeline.pass(1s)
  timeline.count_everything()
  expect timeline.figures() == count_of(timeline.present) and timeline.present.census.on_moons() > 0
  expect timeline.history.rows.last()?.time == 16s
  expect timeline.abandoned?.world.time == 50s and timeline.abandoned?.world.census == late.census
}
