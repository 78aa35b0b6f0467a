// A moon, which keeps to the circle that the visitor chose for it.
import ./lanes { Km }
import ./names { MoonName }

pub const nearest_orbit_km = 72_000
pub const farthest_orbit_km = 220_000

pub type Orbit = Km where nearest_orbit_km <= it <= farthest_orbit_km

// In millionths of the planet's mass.
pub type Mass = Int where 1 <= it <= 10_000

pub data Moon { key name: MoonName, orbit: Orbit, mass: Mass, angle: F64 = 0.0 }
