fn rows_of(history: History) -> List<(Duration, Int)> {
  history.rows.map(row => (row.time, row.densities[0]))
}

test "while time stands still, a count replaces the newest row and no other" {
  var history = History()
  for (density, time) in [
    (10, 0s),
    (20, 250ms),
    (30, 500ms),
    (40, 500ms),
    (50, 500ms),
    (60, 750ms),
  ] {
    history.add(time, [density])
  }

  expect rows_of(history) == [(0s, 10), (250ms, 20), (500ms, 50), (750ms, 60)]
}

test "a count that's older than the newest row is left out" {
  var history = History()
  for (density, time) in [(10, 0s), (30, 2s), (20, 1s)] { history.add(time, [density]) }
  expect rows_of(history) == [(0s, 10), (2s, 30)]
}

test "however long the run, a few hundred rows in order cover all of it" {
  set_time_limit(2m)
  between = each(250ms, 1.07s, 4s, 130s)
  var history = History()
  for count in 0..1500 {
    now = between * count
    history.add(now, [count])
    rows = rows_of(history)
    expect rows[0] == (0s, 0) and rows.last() == (now, count) and rows.size <= 482
    expect rows.all(((time, number)) => time == between * number)
    for at in 1..rows.size {
      expect 0s < rows[at].0 - rows[at - 1].0 <= max(between, now / 120)
    }
  }
}
