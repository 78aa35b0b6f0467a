// The canvas that shows the planet and its rings, and the loop that runs and draws each frame.
import browser
import graphics
import extra/gestures
import ../motion/body { Body }
import ../picture/guides { Guide }
import ../picture/moons
import ../picture/picture
import ./hand
import ./presses
import ./probe
import ./show
import ./viewpoint

var screen: HTMLCanvasElement? = none

live bodies = hand.visible_moons.map(moon => Body.of(moon))

fn marks() -> List<Guide> {
  if hand.carried is some(moon) { return guides.resonances_of(moon) + [guides.orbit_of(moon)] }

  outline = guides.around(probe.gap else return [], probe.culprit)
  orbit = guides.orbit_of(probe.culprit else return [outline])
  if outline.inner <= orbit.inner <= outline.outer { return [outline] }
  [outline, Guide { ..orbit, is_dashed: true }]
}

task play {
  run while show.has_gpu == true and @screen is some(canvas)

  var last_frame = await Window.next_frame()
  loop {
    now = await Window.next_frame()

    // The gap is limited, since a hidden tab gets no frames and a slow GPU can't catch up.
    elapsed = ((now - last_frame) * 1000.0).round().to_int_clamped(0, 50_000) * 1us
    last_frame = now
    show.pass(elapsed)
    viewpoint.glide(elapsed)
    graphics.resize_to_display(canvas)
    viewpoint.resize(canvas.client_width, canvas.client_height)
    if show.timeline is some(timeline) {
      picture.draw(canvas, viewpoint.camera, timeline.shown(), @bodies, marks())
    }
  }
}

fn steer(event: KeyEvent) {
  size = viewpoint.camera.size
  viewpoint.follow(gestures.key(event, size.x, size.y) else return)
  event.prevent_default()
}

pub view Stage() {
  <div class="stage">
    <canvas
      id="rings"
      role="img"
      aria-label="A planet and its rings of ice, seen from above."
      aria-describedby="keys"
      tabindex="0"
      on.mount={@screen = element}
      on.pointerdown={presses.land(event)}
      on.pointermove={presses.move(event)}
      on.pointerup={presses.release(event)}
      on.pointercancel={presses.cancel(event)}
      on.wheel.prevent={viewpoint.follow(gestures.wheel(event, always_zooms: true))}
      on.keydown={steer(event)}
    ></canvas>
    <p id="keys">"The arrow keys pan, and + and − zoom."</p>
    if not viewpoint.shows_everything {
      <button class="small" on.click={viewpoint.show_everything()}>"Show everything"</button>
    }
    for moon in @bodies key moon.name { <NameTag moon={moon}/> }
  </div>
}

view NameTag(moon: Body) {
  camera = viewpoint.camera
  center = camera.pixel_of(moon.at)
  top = center.y + moons.drawn_radius(moon, camera) * camera.scale

  <span class="name-tag" style.left="{F64(center.x)}px" style.top="{F64(top)}px">
    {moon.name.title}
  </span>
}
