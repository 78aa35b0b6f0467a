// A moon as the ice feels it.
import shading { Vec2, direction, sqrt }
import ../rules/moon { Moon }
import ../rules/names { MoonName }
import ./orbits

// Within `hill_radius`, the moon's pull wins over the planet's tide.
pub data Body { name: MoonName, at: Vec2, orbit: F32, mass: F32, radius: F32, hill_radius: F32 }

pub fn Body.of(moon: Moon) -> Body {
  (orbit, mass) = (orbits.radii(moon.orbit), F32(moon.mass) / 1e6)
  Body {
    name: moon.name,
    at: direction(F32(moon.angle)) * orbit,
    orbit,
    mass,
    radius: 0.012 + 0.5 * mass.cbrt(),
    hill_radius: orbit * (mass / 3).cbrt(),
  }
}

pub fn Body.touches(self, at: Vec2) -> Bool { (at - @at).length() < @radius }

pub fn Body.pull_at(self, at: Vec2) -> Vec2 {
  distance = max((@at - at).length(), @radius)
  (@at - at) * (@mass / (distance * distance * distance))
}

// Ice that shares a moon's orbit never meets it, and real rings take ages to lose that ice. This
// gentle push along its path hurries it aside, so that a gap clears while a visitor watches.
pub fn Body.nudge_at(self, at: Vec2, velocity: Vec2) -> Vec2 {
  reach = 3.2 * @hill_radius
  spin = at.cross(velocity)
  offset = (spin * spin - @orbit) / reach
  if offset.abs() >= 1 { return Vec2.zero() }

  strength = 0.85 * @hill_radius * reach / (@orbit * @orbit * @orbit * sqrt(@orbit))
  velocity * (strength * offset * (1 - offset * offset))
}
