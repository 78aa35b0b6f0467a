// Counts the ice a few times a second, and keeps the record of its density.
import ../picture/record { Record }
import ../rules/census { Census }
import ../rules/gaps
import ../rules/history { Row }
import ../world { Counted }
import ./show

const counts_per_second = 4

pub var record: Record? = none

pub live census: Census? = show.timeline?.figures()
pub live densities: List<Int> = @census?.densities() else []
pub live open_gaps = gaps.find(@densities)

// The densities of the present that she last went back from, once they've been counted.
pub live abandoned: Row? = if show.timeline?.abandoned is some(last) and last.is_counted {
  Row { time: last.world.time, densities: last.world.census.densities() }
} else {
  none
}

// A pause is counted at once, so that the figures that she leaves are those that she comes back to.
task keep_counting {
  run while show.has_gpu == true
  restart on show.jumps, show.pace == :paused

  update_record()
  loop {
    began = Clock.monotonic()
    count = show.begin_count() else return
    note(await count.read())
    await sleep(rest_after(Clock.monotonic() - began))
  }
}

task count_moments {
  restart on show.timeline?.uncounted()?.stamp

  count = show.timeline?.uncounted()?.begin_count() else return
  note(await count.read())
}

// The counts should be evenly spaced, so the time that one took comes out of the wait.
fn rest_after(counting: Duration) -> Duration { max(1s / counts_per_second - counting, 0s) }

expect rest_after(40ms) == 210ms and rest_after(1s) == 0s

fn note(counted: Counted) {
  show.finish_count(counted)
  update_record()
}

fn update_record() {
  if show.timeline is some(timeline) { @record = Record.of(timeline.history) }
}
