// Tells the presses on the picture apart: taps, drags of a moon, pans and pinches.
import shading { Vec2, vec2 }
import extra/gestures { Pointers }
import ../motion/body { Body }
import ../motion/orbits
import ../picture/moons
import ../rules/lanes { planet_km }
import ../rules/moon { Moon }
import ../rules/names { MoonName }
import ./hand
import ./probe
import ./show
import ./viewpoint

// Moons are small and keep moving, so a press this many pixels away still catches one.
const grab_reach: F32 = 16

// A press that landed on or near a moon.
data Aim { moon: MoonName, landing: PointerEvent }

// What a press has become so far.
type Press =
  // It has no moon, so `gestures` says whether it's a tap, a pan or part of a pinch.
  | steering
  // It's still a tap on its moon.
  | aiming(Aim)
  // It has strayed, and the hand has lifted its moon.
  | dragging
  // It has strayed from a moon that can't be dragged, as in the past, and will only select that.
  | stuck(Aim)

fn Press.aim(self) -> Aim? {
  if self is :aiming(aim) | :stuck(aim) { aim } else { none }
}

// These are by the pointer's id.
var presses = Map<Int, Press>()

// The mouse is kept apart, so that it and a finger don't spoil each other's taps.
data Devices { fingers: Pointers = Pointers.new(), mice: Pointers = Pointers.new() }

fn Devices.like(self, event: PointerEvent) -> edit Pointers {
  if event.touch { @fingers } else { @mice }
}

// These have every press but one that's dragging.
var devices = Devices {}

// A press is a tap until it has strayed from where it landed. A finger is less steady than a mouse.
pub fn has_strayed(landing: PointerEvent, event: PointerEvent) -> Bool {
  slack = if event.touch { 10.0 } else { 5.0 }
  (event.client_x - landing.client_x).hypot(event.client_y - landing.client_y) > slack
}

fn pixels_from(moon: Moon, at: Vec2) -> F32 {
  (body, camera) = (Body.of(moon), viewpoint.camera)
  ((body.at - at).length() - moons.drawn_radius(body, camera)) * camera.scale
}

pub fn land(event: PointerEvent) {
  at = viewpoint.place_under(event) else return
  forget(event)
  @presses[event.id] = :steering
  nearest = show.orbiting_moons.min_by(moon => pixels_from(moon, at))
  if event.touch and @devices.fingers.count() > 0 {
    begin_pinch()
  } else if nearest is some(moon) and pixels_from(moon, at) < grab_reach {
    // A finger may yet be part of a pinch, so it selects only once it drags or lifts.
    if not event.touch { show.select(moon.name) }
    @presses[event.id] = :aiming(Aim { moon: moon.name, landing: event })
    hand.grab(moon, event)
  }

  @devices.like(event).press(event)
}

// The first finger may have landed near a moon, but it hasn't begun to drag it.
fn begin_pinch() {
  for id, press in @presses {
    if press.aim() is some(aim) and aim.landing.touch {
      hand.cancel(aim.landing)
      @presses[id] = :steering
    }
  }
}

pub fn move(event: PointerEvent) {
  if @presses.get(event.id) is some(:aiming(aim)) and has_strayed(aim.landing, event) {
    stray(aim, event)
  }

  hand.follow(event)
  press = @presses.get(event.id) else return
  match press {
    :aiming(_) | :dragging => {}
    :steering => viewpoint.follow(@devices.like(event).move(event) else return)

    // It doesn't pan, but `gestures` has to see that it's no longer a tap.
    :stuck(_) => _ = @devices.like(event).move(event)
  }
}

// While another pointer has a moon, this one pans.
fn stray(aim: Aim, event: PointerEvent) {
  if hand.is_holding(event) {
    hand.lift()
    select_aimed_at(aim)
    @devices.like(event).cancel(event)
    @presses[event.id] = :dragging
  } else {
    @presses[event.id] = if hand.is_busy { :steering } else { :stuck(aim) }
  }
}

fn select_aimed_at(aim: Aim) {
  if show.moons.any(moon => moon.name == aim.moon) { show.select(aim.moon) }
}

pub fn release(event: PointerEvent) {
  hand.release(event)
  if @presses.get(event.id)?.aim() is some(aim) { select_aimed_at(aim) }
  if @devices.like(event).lift(event) { answer(event) }
  forget(event)
}

// A tap may have slipped just off the canvas.
fn answer(tap: PointerEvent) {
  at = viewpoint.camera.place_of(vec2(F32(tap.x), F32(tap.y)))
  probe.touch(orbits.kilometers(at.length()), F64(planet_km) / viewpoint.camera.scale, tap)
}

pub fn cancel(event: PointerEvent) {
  hand.cancel(event)
  forget(event)
}

fn forget(event: PointerEvent) {
  @devices.like(event).cancel(event)
  _ = @presses.swap_remove(event.id)
}
