// Finds a name and an orbit for a moon that's added without a drag.
part of world

const spare_orbits: [Orbit; _] = [
  132_000, 102_000, 162_000, 117_000, 147_000, 200_000, 90_000, 175_000,
]

fn has_room(moons: [Moon], km: Orbit) -> Bool { moons.all(moon => (moon.orbit - km).abs() >= 6000) }

// The spare orbits are too far apart for one moon to block two, so there's one for each name.
proof fn it_takes_eight_to_block_them_all(moons: [Moon]) {
  require every km in spare_orbits { not has_room(moons, km) }
  claim moons.size >= 8

  pigeonhole(spare_orbits, km => blocker(moons, km), moons.map(moon => Int(moon.orbit)))
}

spec fn blocker(moons: [Moon], km: Int) -> Int {
  moons.first_where(moon => (moon.orbit - km).abs() < 6000)?.orbit else 0
}

// A moon that isn't in orbit yet, placed where there's room. It's none once every name is taken.
pub fn World.spare_moon(self, mass: Mass) -> Moon? {
  claim if result is some(moon) { not @has(moon.name) and moon.mass == mass }
  claim (result is none) == (@moons.size == 8)

  proof pigeonhole(@moons, moon => moon.name, MoonName.all)
  prove if (every km in spare_orbits { not has_room(@moons, km) }) { @moons.size >= 8 } by {
    it_takes_eight_to_block_them_all(@moons)
  }

  prove if MoonName.all.all(taken => @has(taken)) { @moons.size >= 8 } by {
    pigeonhole(MoonName.all, taken => taken, @moons.map(moon => moon.name))
  }

  name = try MoonName.all.first_where(free => not @has(free))
  orbit = try spare_orbits.first_where(km => has_room(@moons, km))
  Moon { name, orbit, mass, angle: 3.5 + F64(Int(name)) }
}
