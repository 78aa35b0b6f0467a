// The moon that the visitor is dragging, from the tray or from its orbit. This follows her pointer,
// and timeline/drags.stet decides what else ends the drag.
import shading { Vec2 }
import ../motion/orbits
import ../rules/moon { Moon, farthest_orbit_km, nearest_orbit_km }
import ./show
import ./viewpoint

data Held { moon: Moon, is_from_tray: Bool, pointer: Int }

var held: Held? = none

// Whether the latest moon to be grabbed was then lifted, even if that drag is over.
pub var has_lifted = false

// Where the drag has got to, while that's over the canvas.
var pixel: Vec2? = none

// The moon as it would be if it were let go now. The view can move under a pointer that's still.
pub live carried: Moon? = if @held is some(held) and @pixel is some(pixel) {
  moon = Moon { ..held.moon, mass: @in_world?.mass else held.moon.mass }
  moved_to(moon, viewpoint.camera.place_of(pixel))
} else {
  none
}

// The moons as the visitor sees them. One that's being carried isn't also in its old orbit.
pub live visible_moons: List<Moon> = if @carried is some(moon) {
  show.orbiting_moons.filter(other => other.name != moon.name) + [moon]
} else {
  show.orbiting_moons
}

pub live is_busy = @held is not none

// The held moon as the world has it, which a second finger or a key can still change.
live in_world: Moon? = show.moons.first_where(moon => moon.name == @held?.moon.name)

// While the GPU is gone there's no timeline, and so no moon but one from the tray.
live is_called_off: Bool = if show.timeline is some(timeline) {
  timeline.held_moon is none
} else {
  @held?.is_from_tray == false
}

task open_when_called_off {
  run while @is_busy and @is_called_off

  open_hand()
}

pub fn is_holding(event: PointerEvent) -> Bool { @held?.pointer == event.id }

// A second finger can't take a moon while the first has one.
pub fn grab(moon: Moon, event: PointerEvent) {
  if show.is_looking_back or event.button != 0 or (@is_busy and not is_holding(event)) { return }
  @held = Held {
    moon,
    is_from_tray: show.moons.all(other => other.name != moon.name),
    pointer: event.id,
  }

  @has_lifted = false
  show.grab_moon(moon.name)
}

// Whoever called `grab` calls this once that press is no longer a tap.
pub fn lift() {
  @has_lifted = true
  show.lift_moon()
}

pub fn follow(event: PointerEvent) {
  if is_holding(event) and @has_lifted { @pixel = viewpoint.pixel_under(event) }
}

fn moved_to(moon: Moon, at: Vec2) -> Moon {
  orbit = orbits.kilometers(at.length()).clamp(nearest_orbit_km, farthest_orbit_km)
  Moon { ..moon, orbit: orbit / 100 * 100, angle: at.y.atan2(at.x) }
}

// A moon that's let go outside the picture goes back to where it came from.
pub fn release(event: PointerEvent) {
  if is_holding(event) and @carried is some(moon) { show.put(moon) }
  cancel(event)
}

pub fn cancel(event: PointerEvent) {
  if is_holding(event) { open_hand() }
}

fn open_hand() {
  (@held, @pixel) = (none, none)
  show.release_moon()
}
