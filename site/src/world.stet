// The planet's ice and moons, and the passing of time.
import ./motion/ice { Ice }

// Longer steps would let a chunk jump through a small moon.
const longest_step = 0.125

pub type World { pub readonly ice: Ice, pub readonly time: F64 = 0.0 }

pub fn World.new() -> World { World { ice: Ice.smooth_disk() } }

pub fn World.advance(edit self, time: F64) {
  steps = (time / longest_step).ceil().to_int_clamped()
  for _ in 0..steps { @step(time / F64(steps)) }
}

fn World.step(edit self, time: F64) {
  @ice.step([], F32(time))
  @time += time
}
