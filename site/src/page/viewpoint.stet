// Which part of the world the canvas shows. The visitor can pan, zoom, and ride along with a moon.
import math { tau }
import page
import shading { Vec2, vec2 }
import extra/gestures { Motion, Placement }
import ../motion/orbits
import ../picture/camera { Camera }
import ../rules/moon { Moon }
import ../rules/names { MoonName }
import ./show

const riding_zoom = 2.6

var size = vec2(1, 1)
var turn = 0.0
var ridden_name: MoonName? = none

// The view glides from `placement` to `goal`.
var placement = Placement {}
var goal = Placement {}

pub live ridden: Moon? = show.moons.first_where(moon => moon.name == @ridden_name)

pub live shows_everything = @goal == Placement {}

live turn_rate: F32 = @ridden.map(moon => orbits.turn_rate(orbits.radii(moon.orbit))) else 0
live fitted = Camera.fitted(@size)

pub live camera = Camera {
  size: @size,
  planet: vec2(F32(@placement.x), F32(@placement.y)) + @fitted.planet * F32(@placement.scale),
  scale: @fitted.scale * F32(@placement.scale),
  turn: F32(@turn),
  turn_rate: @turn_rate,
}

pub fn resize(width: Int, height: Int) { @size = vec2(F32(width), F32(height)) }

pub fn follow(motion: Motion) {
  @placement.follow(motion, min_scale: 0.5, max_scale: 6.0)
  @goal = @placement
}

pub fn show_everything() { @goal = Placement {} }

// The moon is held straight above the planet, and a little above the middle of the canvas.
pub fn ride_with(moon: Moon) {
  @ridden_name = moon.name
  at_top = @fitted.pixel_of(vec2(0, -orbits.radii(moon.orbit)))
  corner = @size * vec2(0.5, 0.35) - at_top * riding_zoom
  @goal = Placement { x: corner.x, y: corner.y, scale: riding_zoom }
}

pub fn stop_riding() {
  @ridden_name = none
  show_everything()
}

task dismount {
  run while @ridden_name is not none and @ridden is none

  stop_riding()
}

pub fn glide(seconds: F64) {
  share = 1.0 - (-6.0 * seconds).exp()
  @placement.x += (@goal.x - @placement.x) * share
  @placement.y += (@goal.y - @placement.y) * share
  @placement.scale += (@goal.scale - @placement.scale) * share

  moon = @ridden else return
  keeping_up = @turn - @turn_rate * seconds * show.speed.time_per_second
  past_the_top = (moon.angle + keeping_up + tau * 0.75).floor_mod(tau) - tau / 2.0
  @turn = (keeping_up - past_the_top * share).floor_mod(tau)
}

// The canvas's pixel that's under the pointer, if there is one. The event may be any element's.
pub fn pixel_under(event: PointerEvent) -> Vec2? {
  box = try page.rect("#rings")
  (x, y) = (event.client_x - box.x, event.client_y - box.y)
  if not (0.0 <= x <= box.width and 0.0 <= y <= box.height) { return none }
  vec2(F32(x), F32(y))
}

pub fn place_under(event: PointerEvent) -> Vec2? { @camera.place_of(try pixel_under(event)) }
