// Each experiment is run on the whole disk, to see that it does what its hint says.
import ./rules/census { Census }
import ./rules/credit
import ./rules/gaps
import ./world { Disks, World }

fn start(scene: Scene) -> World {
  var disks = Disks()
  disks.start(scene.moons())
}

fn densities_after(scene: Scene, time: Duration) -> List<Int> {
  var world = start(scene)
  world.advance(time)
  Census.of(world.ice.roll_call().items()).densities()
}

fn credit_at(km: Int, densities: [Int], scene: Scene) -> Text? {
  gap = try gaps.touched(gaps.find(densities), km, 0)
  found = try credit.explain(gap, scene.moons())
  "{found.moon.title} {found.ratio.ice}:{found.ratio.moon}"
}

test "a smooth disk has no gaps" {
  set_time_limit(8m)
  expect gaps.find(densities_after(:smooth, each(0s, 38s))).is_empty()
}

test "one small moon clears a gap around its own orbit" {
  set_time_limit(8m)
  expect credit_at(133_500, densities_after(:gap, 60s), :gap) == "Pan 1:1"
}

test "two shepherds each clear a gap, and herd a dense band between them" {
  set_time_limit(8m)
  densities = densities_after(:shepherds, 52s)
  expect credit_at(119_000, densities, :shepherds) == "Prometheus 1:1"
  expect credit_at(149_000, densities, :shepherds) == "Pandora 1:1"

  // These lanes run from 130,000 to 138,000 km.
  expect densities[140..156].any(density => density > 300)
}

test "a distant moon opens a gap where the ice keeps time with it" {
  set_time_limit(8m)
  densities = densities_after(:resonance, 76s)
  expect credit_at(118_000, densities, :resonance) == "Janus 1:2"

  // From 140,000 to 150,000 km there's no small ratio, and the disk stays smooth.
  expect densities[160..180].all(density => 80 < density < 120)
}

test "a giant is credited with its gap, though it flings the far side off the strip" {
  set_time_limit(8m)
  expect credit_at(156_000, densities_after(:giant, 80s), :giant) == "Tethys 1:1"
}

test "a giant is credited with its gap while the ring beyond it is faint" {
  set_time_limit(8m)

  // This looks each second from 28 to 42.
  var world = start(:giant)
  world.advance(28s)
  for _ in 28..=42 {
    densities = Census.of(world.ice.roll_call().items()).densities()
    expect credit_at(156_000, densities, :giant) == "Tethys 1:1"
    world.advance(1s)
  }
}

test "each of the family's four moons in the disk carves a gap of its own" {
  set_time_limit(8m)
  densities = densities_after(:family, 80s)
  credits = [95_000, 113_000, 139_000, 164_000].filter_map(km => credit_at(km, densities, :family))
  expect credits == ["Pan 1:1", "Daphnis 1:1", "Atlas 1:1", "Pandora 1:1"]
}
