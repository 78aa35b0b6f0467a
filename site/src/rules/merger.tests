import ../scenes { Scene }

fn moons_at(kms: [Orbit]) -> List<Moon> {
  List.filled_by(kms.size, at => Moon { name: MoonName.all[at], orbit: kms[at], mass: 20 })
}

fn pans_neighbor(kms: [Orbit]) -> MoonName? {
  moons = moons_at(kms)
  neighbor_of(moons[0], moons)?.name
}

test pans_neighbor {
  [132_000]                            => none
  [132_000, 102_000, 162_000]          => :daphnis
  [132_000, 162_000, 102_000]          => :prometheus
  [132_000, 102_000, 161_900]          => :prometheus
  [132_000, 162_000, 162_000]          => :daphnis
  [132_000, 131_900, 132_000, 132_000] => :prometheus
}

test "each of the family has its nearest neighbor" {
  moons = Scene.family.moons()
  expect moons.filter_map(moon => neighbor_of(moon, moons)?.name)
    == [:daphnis, :pan, :pandora, :atlas, :pandora]
}

// Pan is selected, and Daphnis is the other.
fn outcome(pan: (Orbit, Mass), daphnis: (Orbit, Mass)) -> (MoonName, Int, Int)? {
  selected = Moon { name: :pan, orbit: pan.0, mass: pan.1 }
  other = Moon { name: :daphnis, orbit: daphnis.0, mass: daphnis.1 }
  merged = (try Merger.of(selected, other)).merged
  (merged.name, Int(merged.orbit), Int(merged.mass))
}

test outcome {
  (119_000, 70), (149_000, 70)     => (:pan, 134_000, 140)
  (95_000, 3), (113_000, 8)        => (:daphnis, 108_100, 11)
  (132_000, 20), (102_100, 20)     => (:pan, 117_100, 40)
  (132_000, 21), (132_100, 20)     => (:pan, 132_000, 41)
  (132_000, 3000), (156_000, 7000) => (:daphnis, 148_800, 10_000)
  (132_000, 3001), (156_000, 7000) => none
  (72_000, 1), (220_000, 9999)     => (:daphnis, 220_000, 10_000)
  (72_000, 9999), (220_000, 1)     => (:pan, 72_000, 10_000)
  (90_010, 1), (90_020, 1)         => (:pan, 90_010, 2)
}
