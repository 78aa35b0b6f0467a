// Each moment's state is just a number here.
data Run { now: Duration = 0s, moments: List<Kept<Int>> = [] }

fn start() -> Run {
  var run = Run {}
  keep_regular(edit run.moments, 0s, 0)
  run
}

fn Run.run_to(edit self, time: Duration) {
  while next_regular_after(@now) <= time {
    @now = next_regular_after(@now)
    keep_regular(edit @moments, @now, 0)
  }

  @now = time
}

fn Run.change(edit self, number: Int, began: Duration? = none) {
  keep_change(
    edit @moments,
    began else @now,
    Change { moon: :pan, deed: :moved, ended: @now },
    number,
  )
}

fn Run.go_on_from(edit self, at: Int) {
  @now = @moments[at].time
  go_back_to(edit @moments, at)
}

// A change's moment has a star.
fn Run.stops(self) -> Text {
  @moments
    .map(kept => clock.reading(kept.time) + if kept.change is none { "" } else { "*" })
    .join(" ")
}

test "the spacing doubles at 4:00, and follows the clock back" {
  var run = start()
  run.run_to(239s)
  expect run.stops()
    == "0:00 0:15 0:30 0:45 1:00 1:15 1:30 1:45 2:00 2:15 2:30 2:45 3:00 3:15 3:30 3:45"
  run.run_to(250s)
  expect run.stops() == "0:00 0:30 1:00 1:30 2:00 2:30 3:00 3:30 4:00"
  run.go_on_from(2)
  run.run_to(80s)
  expect run.stops() == "0:00 0:30 1:00 1:15"
}

test "a change's moment outlasts each doubling" {
  var run = start()
  run.run_to(20s)
  run.change(1)
  run.run_to(239s)
  expect run.stops().starts_with("0:00 0:15 0:20* 0:30 ") and run.moments.size == 17
  run.run_to(250s)
  expect run.stops() == "0:00 0:20* 0:30 1:00 1:30 2:00 2:30 3:00 3:30 4:00"
  run.run_to(16m)
  expect run.stops() == "0:00 0:20* 2:00 4:00 6:00 8:00 10:00 12:00 14:00 16:00"
  run.run_to(24h * 365)
  expect run.moments[1].time == 20s and run.moments.size <= 17
}

test "a drag's moment is from its start, and goes if she goes on from the middle of it" {
  var run = start()
  run.run_to(each(30s, 40s))
  run.change(1, began: 20s)
  run.run_to(45s)
  expect run.stops() == "0:00 0:15 0:20* 0:30 0:45"
  run.go_on_from(4)
  expect run.stops() == "0:00 0:15 0:20* 0:30 0:45"
  run.go_on_from(3)
  expect run.stops() == "0:00 0:15 0:30"
}

type Seconds = Int where 0 <= it <= 600
type Step = wait(Seconds) | change | changes_at_once | undo | go_on(which: u8)
type Steps = List<Step> where it.size <= 30

// README.md's rule for regular moments, a second at a time. Each moment is its second and its
// change's number, or 0.
fn tick(edit model: List<(Int, Int)>, second: Int) {
  var spacing = 15, doubles_at = 240
  while second >= doubles_at { (spacing, doubles_at) = (spacing * 2, doubles_at * 2) }
  model.push((second, 0))
  model.retain(((time, number)) => number > 0 or time % spacing == 0)
}

test "the moments agree with a plain model, whatever the visitor does" (steps: Steps) {
  var run = start(), model: List<(Int, Int)> = [(0, 0)], second = 0, changes = 0
  for step in steps {
    var target: Int? = none
    match step {
      :wait(seconds) => {
        run.run_to((second + seconds) * 1s)
        for later in second + 1..=second + seconds { tick(edit model, later) }
        second += seconds
      }
      :change | :changes_at_once => for _ in 0..if step is :change { 1 } else { 5 } {
        changes += 1
        run.change(changes)
        model.push((second, changes))
        numbers = model.map(((_, number)) => number).filter(number => number > 0)
        if numbers.size > 8 { model.retain(((_, number)) => number != numbers[0]) }
      }
      :undo => {
        target = model.find_last_where(((_, number)) => number > 0)
        expect latest_change(run.moments) == target
      }
      :go_on(which) => target = Int(which) % model.size
    }

    if target is some(at) {
      run.go_on_from(at)
      second = model[at].0
      model.truncate(if model[at].1 > 0 { at } else { at + 1 })
    }

    expect run.moments.map(kept => (kept.time / 1s, kept.state)) == model
    expect run.moments.size <= 24
  }
}
