// Which part of the world the canvas shows. The visitor can pan, zoom, and ride along with a moon.
import math { tau }
import page
import shading { Vec2, mix, vec2 }
import extra/gestures { Motion, Placement }
import ../motion/orbits
import ../picture/camera { Camera }
import ../rules/merger { Merger }
import ../rules/moon { Moon }
import ../rules/names { MoonName }
import ./show

const riding_zoom = 2.6

// How many planet radii a ridden moon is held above the middle of the canvas.
const riding_height = 0.427

// `middle` is the place in the turned world that's at the middle of the canvas. Nothing here is in
// pixels, so it still holds when the canvas is resized.
data Framing { middle: Vec2 = Vec2.zero(), zoom: F32 = 1 }

var size = vec2(1, 1)
var turn = 0.0
var ridden_name: MoonName? = none

// The view glides from `framing` to `goal`.
var framing = Framing {}
var goal = Framing {}

pub live ridden: Moon? = show.moons.first_where(moon => moon.name == @ridden_name)

pub live shows_everything = @goal == Framing {}

live turn_rate: F32 = @ridden.map(moon => orbits.turn_rate(orbits.radii(moon.orbit))) else 0
live fitted = Camera.fitted(@size)

pub live camera = Camera {
  size: @size,
  planet: @fitted.planet - @framing.middle * (@fitted.scale * @framing.zoom),
  scale: @fitted.scale * @framing.zoom,
  turn: F32(@turn),
  turn_rate: @turn_rate,
}

pub fn resize(width: Int, height: Int) { @size = vec2(F32(width), F32(height)) }

pub fn follow(motion: Motion) {
  var planet = Placement { x: @camera.planet.x, y: @camera.planet.y, scale: @framing.zoom }
  planet.follow(motion, min_scale: 0.5, max_scale: 6.0)
  (pixel, zoom) = (vec2(F32(planet.x), F32(planet.y)), F32(planet.scale))
  @framing = Framing { middle: (@fitted.planet - pixel) / (@fitted.scale * zoom), zoom }
  @goal = @framing
}

pub fn show_everything() { @goal = Framing {} }

// A ridden moon is held straight above the planet.
fn middle_for(moon: Moon) -> Vec2 { vec2(0, riding_height - orbits.radii(moon.orbit)) }

pub fn ride_with(moon: Moon) {
  @ridden_name = moon.name
  @goal = Framing { middle: middle_for(moon), zoom: riding_zoom }
}

pub fn ride_on_after(merger: Merger) {
  if merger.involves(@ridden_name) { @ridden_name = merger.merged.name }
}

task follow_to_new_orbit {
  restart on @ridden?.orbit

  if @ridden is some(moon) and not @shows_everything { @goal.middle = middle_for(moon) }
}

pub fn stop_riding() {
  @ridden_name = none
  show_everything()
}

// A ride waits while she looks back at a time without its moon.
task dismount {
  run while @ridden_name is not none and @ridden is none and not show.is_looking_back

  stop_riding()
}

pub fn glide(elapsed: Duration) {
  share = 1.0 - (-6.0 * elapsed.float_seconds()).exp()
  @framing.middle = @framing.middle.mix(@goal.middle, F32(share))
  @framing.zoom = mix(@framing.zoom, @goal.zoom, F32(share))

  moon = @ridden else return
  keeping_up = @turn - @turn_rate * orbits.units_of(elapsed * show.pace.factor)
  past_the_top = (moon.angle + keeping_up + tau * 0.75).floor_mod(tau) - tau / 2.0
  @turn = (keeping_up - past_the_top * share).floor_mod(tau)
}

// The canvas's pixel that's under the pointer, if there is one. The event may be any element's.
pub fn pixel_under(event: PointerEvent) -> Vec2? {
  box = try page.rect("#rings")
  (x, y) = (event.client_x - box.x, event.client_y - box.y)
  if not (0.0 <= x <= box.width and 0.0 <= y <= box.height) { return none }
  vec2(F32(x), F32(y))
}

pub fn place_under(event: PointerEvent) -> Vec2? { @camera.place_of(try pixel_under(event)) }
