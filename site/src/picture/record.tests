// Each lane's percentage is its own number more than `base`.
fn percentages(base: Int) -> List<Int> { List.filled_by(336, lane => base + lane) }

fn percent_at(record: Record, lane: Int, age: Int) -> Int {
  (record.density_at((F32(lane) + 0.5) / 336, F32(age)) * 100).round().to_int_clamped()
}

test "the last 480 counts are kept in order, however often the rows wrap" {
  set_time_limit(2m)
  var record = Record()
  for count in 0..1000 {
    record.add(percentages(count), F64(count) / 4.0)
    lane = count % 336
    for age in 0..480 {
      expect percent_at(record, lane, age) == max(count - age, 0) + lane
    }
  }
}

test "while time stands still, a count replaces the newest row and no other" {
  var record = Record()
  for (base, time) in [(10, 0.0), (20, 0.25), (30, 0.5), (40, 0.5), (50, 0.5), (60, 0.75)] {
    record.add(percentages(base), time)
  }

  expect List.filled_by(5, age => percent_at(record, 0, age)) == [60, 50, 20, 10, 10]
}

test "a change is halfway down after 30 seconds, and at the bottom after two minutes" {
  set_time_limit(2m)
  var record = Record()
  record.add(List.filled(336, 0), 0.0)
  var halfway_at: F64? = none, bottom_at: F64? = none
  for count in 1..600 {
    seconds = F64(count) / F64(rows_per_second)
    record.add(List.filled(336, 100), seconds)
    if record.past_at(0.5, 0.5).b > 0.2 { halfway_at = halfway_at else seconds }
    if record.past_at(0.5, 1).b > 0.2 { bottom_at = bottom_at else seconds }
  }

  expect halfway_at is some(halfway) and halfway.is_near(30.0, 0.5)
  expect bottom_at is some(bottom) and bottom.is_near(120.0, 0.5)
}

// From one count to the next, in milliseconds. The longest is more than the whole record.
type Delay = Int where 0 <= it <= 130_000
type Delays = List<Delay> where it.size <= 12

test "each row shows the rings as they were that long ago, however late the counts come" (
  delays: Delays,
) {
  var record = Record(), times: List<Int> = [0]
  for delay in delays { times.push(times[times.size - 1] + delay) }
  for count, ms in times { record.add(percentages(count), F64(ms) / 1000.0) }

  // A row may show the count on either side of its moment, give or take its own quarter second.
  for age in 0..480 {
    (moment, count) = (times[times.size - 1] - 250 * age, percent_at(record, 0, age))
    if count > 0 { expect times[count - 1] < moment + 250 }
    if count + 1 < times.size { expect times[count + 1] > moment - 250 }
  }

  expect percent_at(record, 0, 0) == times.size - 1
}
