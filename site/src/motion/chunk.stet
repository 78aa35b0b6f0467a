// One chunk of ice, which falls freely under the planet and the moons.
import math { tau }
import shading { Vec2, direction, mix, random, sqrt }
import ../rules/census { Place }
import ../rules/lanes { ice_count, lane_count, lane_km, planet_km }
import ../rules/names { MoonName }
import ./body { Body }
import ./orbits { disk_inner, disk_outer, escape_radius }

const burst_speed: F32 = 0.03

pub type Fate = orbiting | on_moon(MoonName) | fallen | escaped

// `stain` is the last moon that the chunk was spilled from.
pub data Chunk { at: Vec2, velocity: Vec2, fate: Fate = :orbiting, stain: MoonName? = none }

pub fn Chunk.circling(at: Vec2) -> Chunk { Chunk { at, velocity: orbits.circular_velocity(at) } }

// Each chunk gets a circle with an equal share of the disk's area, so the disk starts smooth.
pub fn starting_radius(number: Size) -> F32 {
  sqrt(mix(disk_inner * disk_inner, disk_outer * disk_outer, (F32(number) + 0.5) / F32(ice_count)))
}

pub fn Chunk.in_disk(number: Size) -> Chunk {
  Chunk.circling(direction(random(number) * tau) * starting_radius(number))
}

pub fn Chunk.spilled_from(moon: Body, number: Size) -> Chunk {
  burst = direction(random(number + ice_count) * tau) * sqrt(random(number + 3 * ice_count))
  Chunk {
    at: moon.at + burst * moon.radius,
    velocity: orbits.circular_velocity(moon.at) + burst * burst_speed,
    stain: moon.name,
  }
}

// This is a leapfrog step, which doesn't let orbits drift. It needs the moons where they are
// halfway through the step.
pub fn Chunk.fly(edit self, moons: [Body], time: F32) {
  if @fate is not :orbiting { return }

  @at += @velocity * (time / 2)
  distance = @at.length()
  var pull = @at * (-1 / (distance * distance * distance))
  for moon in moons {
    pull += moon.pull_at(@at) + moon.nudge_at(@at, @velocity)
    if moon.touches(@at) { @fate = :on_moon(moon.name) }
  }

  @velocity += pull * time
  @at += @velocity * (time / 2)
  if distance < 1 { @fate = :fallen }
  if distance > escape_radius { @fate = :escaped }
}

// A chunk's lane goes by the size of its orbit, and not by where it happens to be. That's what
// decides its period, and it keeps an oval gap from being smeared across the lanes.
pub fn Chunk.place(self) -> Place {
  match @fate {
    :orbiting => {
      size = orbits.size(@at, @velocity) else return :astray
      lane = (size - 1) * F32(planet_km / lane_km)
      if lane < 0 or lane >= F32(lane_count) { return :astray }
      :in_lane(lane.floor().to_int_clamped(0, lane_count - 1))
    }
    :on_moon(name) => :on_moon(name)
    :fallen => :fallen
    :escaped => :escaped
  }
}
