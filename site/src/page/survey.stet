// Counts the ice a few times a second, and keeps the record of its density.
import ../picture/record { Record, counts_per_second }
import ../rules/census { Census }
import ../rules/gaps
import ./show

pub var record: Record? = none

pub live census: Census? = show.world?.census
pub live densities: List<Int> = @census?.densities() else []
pub live open_gaps = gaps.find(@densities)

// Starting over stops a count that's under way, so one disk's figures never show for the next.
task keep_counting {
  run while show.has_gpu == true
  restart on show.disks_started

  @record = Record()
  loop {
    began = Clock.monotonic()
    codes = show.begin_count() else return
    time = show.world?.time else return
    note(Census.of(await codes.read()), time)
    await sleep(rest_after(Clock.monotonic() - began))
  }
}

// The strip's labels go by the number of counts, so the time that one took comes out of the wait.
fn rest_after(counting: Duration) -> Duration { max(1s / counts_per_second - counting, 0s) }

expect rest_after(40ms) == 210ms and rest_after(1s) == 0s

fn note(counted: Census, time: F64) {
  if edit @record is some(record) { record.add(counted.densities(), time) }
  show.finish_count(counted)
}
