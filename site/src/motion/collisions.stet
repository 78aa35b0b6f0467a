// Collisions, which calm the ice. Chunks aren't tested in pairs. The rings are cut into small
// cells, and the chunks in each cell share their motion, the more quickly the more crowded it is.
import math { tau }
import shading { Vec2, sqrt, vec2 }
import ../rules/lanes { ice_count }
import ./chunk { Chunk }
import ./orbits { disk_inner, disk_outer, escape_radius }

const bands = 240
const band_width = (escape_radius - 1) / F32(bands)
const sectors = 96
pub const cell_count = bands * sectors

// These are the rates in ice that's as crowded as the starting disk. Sharing evens out neighbors'
// speeds, rounding turns ovals back into circles, and jostling slowly spreads a band.
const sharing: F32 = 0.045
const rounding: F32 = 0.007
const jostling: F32 = 0.0001

pub const starting_density = F32(ice_count) / (tau / 2 * (disk_outer.powi(2) - disk_inner.powi(2)))

// A GPU can only add up whole numbers from many threads, so speeds are counted in small steps. Even
// with every chunk in one cell, their sum fits.
const steps_per_speed: F32 = 20_000

// The chunks in one cell: how many there are, and the sums of their drifts.
pub data Crowd { count: i32 = 0, outward: i32 = 0, forward: i32 = 0 }

pub fn Crowd.of(chunk: Chunk) -> Crowd {
  drift = drift_of(chunk)
  Crowd { count: 1, outward: in_steps(drift.x), forward: in_steps(drift.y) }
}

fn in_steps(speed: F32) -> i32 {
  i32((speed * steps_per_speed).round().to_int_clamped(-20_000, 20_000))
}

pub fn Crowd.join(self, other: Crowd) -> Crowd {
  Crowd {
    count: @count +% other.count,
    outward: @outward +% other.outward,
    forward: @forward +% other.forward,
  }
}

pub fn cell_of(chunk: Chunk) -> Int? {
  band = (chunk.at.length() - 1) / band_width
  if chunk.fate is not :orbiting or band >= F32(bands) { return none }

  sector = (chunk.at.y.atan2(chunk.at.x) / tau + 0.5) * F32(sectors)
  band.to_int_clamped(0, bands - 1) * sectors + sector.to_int_clamped(0, sectors - 1)
}

// How a chunk's velocity differs from a circular orbit's, outward and forward.
fn drift_of(chunk: Chunk) -> Vec2 {
  outward = chunk.at.normalize_or_zero()
  drift = chunk.velocity - orbits.circular_velocity(chunk.at)
  vec2(outward.dot(drift), outward.cross(drift))
}

// The crowd includes the chunk itself. `luck` is a random number from 0 to 1.
pub fn collide(edit chunk: Chunk, crowd: Crowd, time: F32, luck: F32) {
  if crowd.count < 2 { return }

  cell_area = chunk.at.length() * tau / F32(sectors) * band_width
  hits = min((F32(crowd.count) - 1) / (starting_density * cell_area), 3) * time
  drift = drift_of(chunk)
  shared = vec2(F32(crowd.outward), F32(crowd.forward)) / (steps_per_speed * F32(crowd.count))
  change = (shared - drift) * (sharing * hits)
    + vec2(-drift.x * rounding * hits, (2 * luck - 1) * jostling * sqrt(hits))
  chunk.velocity += change.rotate(chunk.at.normalize_or_zero())
}
