// The canvas that shows the planet and its rings.
import browser
import graphics
import shading { Vec2, vec2 }
import extra/gestures
import ../motion/body { Body }
import ../motion/orbits
import ../picture/guides { Guide }
import ../picture/moons
import ../picture/picture
import ../rules/lanes { planet_km }
import ../rules/moon { Moon }
import ../rules/names { MoonName }
import ./hand
import ./probe
import ./show
import ./viewpoint

// Moons are small and keep moving, so a press this many pixels away still catches one.
const grab_reach: F32 = 16

var screen: HTMLCanvasElement? = none

// The pointers that are down on the canvas, apart from one that has begun to drag a moon. The mouse
// is kept apart, so that it and a finger don't spoil each other's taps.
var fingers = gestures.Pointers.new()
var mice = gestures.Pointers.new()

// A press that landed on or near a moon.
data Aim { moon: MoonName, landing: PointerEvent, has_strayed: Bool = false }

// These are by the pointer's id. They don't steer the view.
var aims = Map<Int, Aim>()

live bodies = hand.visible_moons.map(moon => Body.of(moon))

fn marks() -> List<Guide> {
  if hand.carried is some(moon) { return guides.resonances_of(moon) + [guides.orbit_of(moon)] }

  outline = guides.around(probe.gap else return [], probe.culprit)
  orbit = guides.orbit_of(probe.culprit else return [outline])
  if outline.inner <= orbit.inner <= outline.outer { return [outline] }
  [outline, Guide { ..orbit, is_dashed: true }]
}

task play {
  run while show.has_gpu == true and @screen is some(canvas)

  var last_frame = await Window.next_frame()
  loop {
    now = await Window.next_frame()

    // The gap is limited, since a hidden tab gets no frames and a slow GPU can't catch up.
    elapsed = ((now - last_frame) * 1000.0).round().to_int_clamped(0, 50_000) * 1us
    last_frame = now
    show.pass(elapsed)
    viewpoint.glide(elapsed)
    graphics.resize_to_display(canvas)
    viewpoint.resize(canvas.client_width, canvas.client_height)
    if show.timeline is some(timeline) {
      picture.draw(canvas, viewpoint.camera, timeline.shown(), @bodies, marks())
    }
  }
}

fn pixels_from(moon: Moon, at: Vec2) -> F32 {
  (body, camera) = (Body.of(moon), viewpoint.camera)
  ((body.at - at).length() - moons.drawn_radius(body, camera)) * camera.scale
}

fn press(event: PointerEvent) {
  at = viewpoint.place_under(event) else return
  forget(event)
  nearest = show.orbiting_moons.min_by(moon => pixels_from(moon, at))
  if event.touch and @fingers.count() > 0 {
    begin_pinch()
  } else if nearest is some(moon) and pixels_from(moon, at) < grab_reach {
    // A finger may yet be part of a pinch, so it selects only once it drags or lifts.
    if not event.touch { show.select(moon.name) }
    @aims[event.id] = Aim { moon: moon.name, landing: event }
    hand.grab(moon, event)
  }

  edit pointers = if event.touch { @fingers } else { @mice }
  pointers.press(event)
}

// The first finger may have landed near a moon, but it hasn't begun to drag it.
fn begin_pinch() {
  for _, aim in @aims {
    if aim.landing.touch { hand.cancel(aim.landing) }
  }

  @aims.retain((_, aim) => not aim.landing.touch)
}

fn select_aimed_at(event: PointerEvent) {
  aim = @aims.get(event.id) else return
  if show.moons.any(moon => moon.name == aim.moon) { show.select(aim.moon) }
}

fn move(event: PointerEvent) {
  hand.move(event)
  if edit @aims.get(event.id) is some(aim) and not aim.has_strayed {
    if not hand.has_strayed(aim.landing, event) { return }
    aim.has_strayed = true
    if hand.is_holding(event) {
      select_aimed_at(event)
      return forget(event)
    }

    // While another pointer has a moon, this one pans.
    if hand.is_busy { _ = @aims.swap_remove(event.id) }
  }

  edit pointers = if event.touch { @fingers } else { @mice }
  motion = pointers.move(event) else return
  if not @aims.has(event.id) { viewpoint.follow(motion) }
}

fn release(event: PointerEvent) {
  hand.release(event)
  select_aimed_at(event)
  edit pointers = if event.touch { @fingers } else { @mice }
  if pointers.lift(event) { answer(event) }
  forget(event)
}

// A tap may have slipped just off the canvas.
fn answer(tap: PointerEvent) {
  at = viewpoint.camera.place_of(vec2(F32(tap.x), F32(tap.y)))
  probe.touch(orbits.kilometers(at.length()), F64(planet_km) / viewpoint.camera.scale, tap)
}

fn forget(event: PointerEvent) {
  edit pointers = if event.touch { @fingers } else { @mice }
  pointers.cancel(event)
  _ = @aims.swap_remove(event.id)
}

fn steer(event: KeyEvent) {
  size = viewpoint.camera.size
  viewpoint.follow(gestures.key(event, size.x, size.y) else return)
  event.prevent_default()
}

pub view Stage() {
  <div class="stage">
    <canvas
      id="rings"
      role="img"
      aria-label="A planet and its rings of ice, seen from above."
      aria-describedby="keys"
      tabindex="0"
      on.mount={@screen = element}
      on.pointerdown={press(event)}
      on.pointermove={move(event)}
      on.pointerup={release(event)}
      on.pointercancel={
        hand.cancel(event)
        forget(event)
      }
      on.wheel.prevent={viewpoint.follow(gestures.wheel(event, always_zooms: true))}
      on.keydown={steer(event)}
    ></canvas>
    <p id="keys">"The arrow keys pan, and + and − zoom."</p>
    if not viewpoint.shows_everything {
      <button class="small" on.click={viewpoint.show_everything()}>"Show everything"</button>
    }
    for moon in @bodies key moon.name { <NameTag moon={moon}/> }
  </div>
}

view NameTag(moon: Body) {
  camera = viewpoint.camera
  center = camera.pixel_of(moon.at)
  top = center.y + moons.drawn_radius(moon, camera) * camera.scale

  <span class="name-tag" style.left="{F64(center.x)}px" style.top="{F64(top)}px">
    {moon.name.title}
  </span>
}
