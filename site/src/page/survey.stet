// Counts the ice a few times a second, and keeps the record of its density.
import ../picture/record { Record }
import ../rules/census { Census }
import ../rules/gaps
import ./show

const counts_per_second = 4

pub var record: Record? = none

pub live census: Census? = show.world?.census
pub live densities: List<Int> = @census?.densities() else []
pub live open_gaps = gaps.find(@densities)

// Starting over stops a count that's under way, so one disk's figures never show for the next.
task keep_counting {
  run while show.has_gpu == true
  restart on show.disks_started

  @record = Record()
  loop {
    codes = show.begin_count() else return
    time = show.world?.time else return
    note(Census.of(await codes.read()), time)
    await sleep(1s / counts_per_second)
  }
}

fn note(counted: Census, time: F64) {
  if edit @record is some(record) { record.add(counted.densities(), time) }
  show.finish_count(counted)
}
