// The rings' densities over the whole time since 0:00, for the strip.
import ./clock

// This is more than the strip has pixels for.
const depths = 240

pub data Row { time: Duration, densities: List<Int> }

pub type History { pub readonly rows: List<Row> }
  claim every later in 0..@rows.size {
    every earlier in 0..later { @rows[earlier].time < @rows[later].time }
  }

pub fn History.new() -> History { History { rows: [] } }

pub fn History.drop_from(edit self, time: Duration) {
  claim @rows == (old @rows).filter(row => row.time < time)

  @rows.retain(row => row.time < time)
}

// While time stands still, a count replaces the newest row. One that's older than that is too late.
pub fn History.add(edit self, time: Duration, take densities: List<Int>) {
  if @rows.last() is some(newest) and newest.time > time { return }
  @drop_from(time)
  @rows.push(Row { time, densities })

  // A row is spare if those on either side of it are too close together to tell apart.
  closest = clock.spacing(time, 250ms, depths)
  var at = 1
  while at < @rows.size - 1 {
    if @rows[at + 1].time - @rows[at - 1].time <= closest { _ = @rows.remove(at) } else { at += 1 }
  }
}
