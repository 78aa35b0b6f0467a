// Ready-made experiments. Each starts from a smooth disk.
import ./rules/moon { Moon }

pub table Scene | title: Str {
  smooth        | "Smooth disk"
  gap           | "Clear a gap"
  shepherds     | "Herd a band"
  resonance     | "Keep time"
  family        | "A family"
  giant         | "A giant"
}

pub table hint(scene: Scene) -> Str {
  :smooth    => "A hundred thousand chunks of ice, and nothing to disturb them. Drag a moon in."
  :gap       => "Ice that passes Pan is kicked aside, and ripples gold until collisions calm it."
  :shepherds => "Each moon pushes the ice away, so what lies between them is pressed into a thread."
  :resonance => "Ice that makes one lap to Janus's two is always tugged at the same spot, until a gap opens."
  :family    => "Five small moons, and a few minutes to carve a set of rings."
  :giant     => "Tethys swallows ice, drops it into the planet and flings it out to space."
}

pub fn Scene.moons(self) -> List<Moon> {
  match self {
    :smooth => []
    :gap => [Moon { name: :pan, orbit: 133_500, mass: 40, angle: 3.5 }]
    :shepherds => [
      Moon { name: :prometheus, orbit: 119_000, mass: 70, angle: 3.5 },
      Moon { name: :pandora, orbit: 149_000, mass: 70, angle: 5.0 },
    ]
    :resonance => [Moon { name: :janus, orbit: 75_000, mass: 1500, angle: 3.5 }]
    :family => [
      Moon { name: :pan, orbit: 95_000, mass: 3, angle: 3.5 },
      Moon { name: :daphnis, orbit: 113_000, mass: 8, angle: 5.5 },
      Moon { name: :atlas, orbit: 139_000, mass: 20, angle: 1.5 },
      Moon { name: :pandora, orbit: 164_000, mass: 5, angle: 4.5 },
      Moon { name: :mimas, orbit: 212_000, mass: 200, angle: 2.8 },
    ]
    :giant => [Moon { name: :tethys, orbit: 156_000, mass: 10_000, angle: 3.5 }]
  }
}
