// The state of the show: the world, and the clock that runs it.
import gpu
import ../world { World }

pub var has_gpu: Bool? = none

// The ice lives on the GPU, so there's a world only while there's one of those.
pub var world: World? = none

// A browser may take its GPU away, as after a long sleep, and then have none for a while.
task find_gpu {
  loop {
    @has_gpu = await gpu.start()
    if @has_gpu == true {
      @world = World()
      await gpu.lost()
      (@has_gpu, @world) = (none, none)
    }

    await sleep(2s)
  }
}

// The middle of the disk goes round in about eight seconds.
const time_per_second = 2.5

pub fn pass(seconds: F64) {
  if edit @world is some(world) { world.advance(seconds * time_per_second) }
}
