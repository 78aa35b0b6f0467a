// Counts the ice a few times a second, and keeps the record of its density.
import ../picture/record { Record, rows_per_second }
import ../rules/census { Census }
import ../rules/gaps
import ../world { Counted }
import ./show

// Any longer between frames, and the tab was hidden or the computer was asleep.
const slowest_frame_seconds = 2.0

pub var record: Record? = none

// The record's clock, which stands still while the show does.
var seconds_played = 0.0

pub live census: Census? = show.world?.census
pub live densities: List<Int> = @census?.densities() else []
pub live open_gaps = gaps.find(@densities)

pub fn pass(seconds: F64) {
  if show.speed != :paused and seconds <= slowest_frame_seconds { @seconds_played += seconds }
}

// Starting over stops a count that's under way, so one disk's figures never show for the next.
task keep_counting {
  run while show.has_gpu == true
  restart on show.disks_started

  @record = Record()
  loop {
    began = Clock.monotonic()
    count = show.begin_count() else return
    seconds = @seconds_played
    note(await count.read(), seconds)
    await sleep(rest_after(Clock.monotonic() - began))
  }
}

// Each row should get a count of its own, so the time that one took comes out of the wait.
fn rest_after(counting: Duration) -> Duration { max(1s / rows_per_second - counting, 0s) }

expect rest_after(40ms) == 210ms and rest_after(1s) == 0s

fn note(counted: Counted, seconds: F64) {
  if edit @record is some(record) { record.add(counted.census.densities(), seconds) }
  show.finish_count(counted)
}
