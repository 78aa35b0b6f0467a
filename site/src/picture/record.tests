// Each lane's percentage is its own number more than `base`.
fn percentages(base: Int) -> List<Int> { List.filled_by(336, lane => base + lane) }

fn percent_at(record: Record, lane: Int, time: Duration) -> Int {
  density = record.density_at((F32(lane) + 0.5) / 336, F32(time.float_seconds()))
  (density * 100).round().to_int_clamped()
}

fn record_of(counts: [(Duration, Int)]) -> Record {
  var past = History()
  for (time, base) in counts { past.add(time, percentages(base)) }
  Record.of(past) else panic("there's no count")
}

test "each lane of each count is shown at its own time, and blends into the next" {
  record = record_of([(0s, 0), (4s, 100), (5s, 20)])
  for lane in 0..336 {
    shown = [0s, 1s, 4s, 4.5s, 5s, 9s].map(time => percent_at(record, lane, time) - lane)
    expect shown == [0, 25, 100, 60, 20, 20]
  }
}

// From one count to the next, in milliseconds.
type Delay = Int where 0 <= it <= 130_000
type Delays = List<Delay> where it.size <= 12

test "each depth shows the rings as they were at that time, however late the counts come" (
  delays: Delays,
) {
  var times: List<Duration> = [0s]
  for delay in delays { times.push(times[times.size - 1] + delay * 1ms) }
  record = record_of(List.filled_by(times.size, count => (times[count], count)))

  // It's a blend of the counts on either side of its time, give or take a row. Of several counts at
  // one time, only the last shows.
  now = times[times.size - 1]
  slack = max(250ms, now / 120)
  for step in 0..=480 {
    time = now * step / 480
    next = times.first_where(other => other >= time + slack) else now
    earliest = times.find_last_where(other => other <= time - slack) else 0
    expect earliest <= percent_at(record, 0, time) < times.count(other => other <= next)
  }

  expect percent_at(record, 0, now) == times.size - 1
}
