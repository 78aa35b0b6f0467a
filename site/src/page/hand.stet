// The moon that the visitor is dragging, from the tray or from its orbit.
import shading { Vec2 }
import ../motion/orbits
import ../rules/merger { Merger }
import ../rules/moon { Moon, farthest_orbit_km, nearest_orbit_km }
import ./show
import ./viewpoint

// A press is a tap until it has strayed from where it landed. A finger is less steady than a mouse.
pub fn has_strayed(landing: PointerEvent, event: PointerEvent) -> Bool {
  slack = if event.touch { 10.0 } else { 5.0 }
  (event.client_x - landing.client_x).hypot(event.client_y - landing.client_y) > slack
}

data Grip { moon: Moon, is_from_tray: Bool, jumps: Int, landing: PointerEvent }

var grip: Grip? = none

// Whether the latest press became a drag.
pub var has_dragged = false

// Where the drag has got to, while that's over the canvas.
var pixel: Vec2? = none

// The moon as it would be if it were let go now. The view can move under a pointer that's still.
pub live carried: Moon? = if @grip is some(held) and @pixel is some(pixel) {
  moon = Moon { ..held.moon, mass: @in_world?.mass else held.moon.mass }
  moved_to(moon, viewpoint.camera.place_of(pixel))
} else {
  none
}

// The moons as the visitor sees them. One that's being carried isn't also in its old orbit.
pub live visible_moons: List<Moon> = if @carried is some(moon) {
  show.orbiting_moons.filter(other => other.name != moon.name) + [moon]
} else {
  show.orbiting_moons
}

pub live is_busy = @grip is not none

// The held moon as the world has it, which a second finger or a key can still change.
live in_world: Moon? = show.moons.first_where(moon => moon.name == @grip?.moon.name)

// Otherwise letting go would bring back a moon that was shattered, or one from another disk or
// time.
task lose_grip {
  run while @grip is some(held)
    and (held.jumps != show.jumps or (not held.is_from_tray and @in_world is none))

  open_hand()
}

pub fn is_gripping(event: PointerEvent) -> Bool { @grip?.landing.id == event.id }

// A second finger can't take a moon while the first has one.
pub fn grab(moon: Moon, event: PointerEvent) {
  if show.is_looking_back or event.button != 0 or (@is_busy and not is_gripping(event)) { return }
  @grip = Grip {
    moon,
    is_from_tray: show.moons.all(other => other.name != moon.name),
    jumps: show.jumps,
    landing: event,
  }

  @has_dragged = false
}

pub fn move(event: PointerEvent) {
  held = @grip else return
  if not is_gripping(event) { return }
  if has_strayed(held.landing, event) { @has_dragged = true }
  if not @has_dragged { return }
  show.lift(held.moon.name)
  @pixel = viewpoint.pixel_under(event)
}

fn moved_to(moon: Moon, at: Vec2) -> Moon {
  orbit = orbits.kilometers(at.length()).clamp(nearest_orbit_km, farthest_orbit_km)
  Moon { ..moon, orbit: orbit / 100 * 100, angle: at.y.atan2(at.x) }
}

// A moon that's let go outside the picture goes back to where it came from.
pub fn release(event: PointerEvent) {
  if is_gripping(event) and @carried is some(moon) { show.put(moon) }
  cancel(event)
}

pub fn cancel(event: PointerEvent) {
  if is_gripping(event) { open_hand() }
}

pub fn let_go_of_either(merger: Merger) {
  if merger.involves(@grip?.moon.name) { open_hand() }
}

fn open_hand() {
  (@grip, @pixel) = (none, none)
  show.lift(none)
}
