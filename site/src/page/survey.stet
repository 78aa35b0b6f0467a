// Counts the ice a few times a second.
import ../rules/census { Census }
import ./show

const counts_per_second = 4

pub var census: Census? = none

// Starting over stops a count that's under way, so one disk's figures never show for the next.
task keep_counting {
  run while show.has_gpu == true
  restart on show.disks_started

  loop {
    codes = show.world?.ice.roll_call() else return
    @census = Census.of(await codes.read())
    await sleep(1s / counts_per_second)
  }
}
