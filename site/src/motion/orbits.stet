// Motion is worked out in units that keep Kepler's laws short: the planet's radius and mass are
// both 1, and an orbit that grazes it turns one radian in a unit of time.
import shading { Vec2, sqrt }
import ../rules/lanes { planet_km }

pub fn radii(km: Int) -> F32 { F32(km) / F32(planet_km) }

pub fn kilometers(radius: F32) -> Int { (radius * F32(planet_km)).round().to_int_clamped() }

pub const disk_inner = radii(lanes.disk_inner_km)
pub const disk_outer = radii(lanes.disk_outer_km)
pub const escape_radius = radii(lanes.farthest_km)

// At 1×, the middle of the disk goes round in about eight seconds.
pub fn units_of(time: Duration) -> F64 { 2.5 * time.float_seconds() }

// In radians for each unit of time.
pub fn turn_rate(radius: F32) -> F32 { 1 / (radius * sqrt(radius)) }

pub fn circular_velocity(at: Vec2) -> Vec2 { at.perpendicular() * turn_rate(at.length()) }

// The mean of an orbit's least and greatest distances, which alone decides its period. It's none if
// the path isn't closed.
pub fn size(at: Vec2, velocity: Vec2) -> F32? {
  binding = 2 / at.length() - velocity.length_squared()
  if binding > 0 { 1 / binding } else { none }
}

// This is 0 for a circle, and reaches 1 for a path that never comes back.
pub fn eccentricity(at: Vec2, velocity: Vec2) -> F32 {
  (velocity.perpendicular() * at.cross(velocity) + at / at.length()).length()
}
