// Which part of the world the canvas shows.
import page
import shading { Vec2, vec2 }
import ../picture/camera { Camera }

var size = vec2(1, 1)

pub live camera = Camera.fitted(@size)

pub fn resize(width: Int, height: Int) { @size = vec2(F32(width), F32(height)) }

// The place in the world that's under the pointer, or none if that isn't over the canvas. The event
// may be any element's.
pub fn place_under(event: PointerEvent) -> Vec2? {
  box = try page.rect("#rings")
  (x, y) = (event.client_x - box.x, event.client_y - box.y)
  if not (0.0 <= x <= box.width and 0.0 <= y <= box.height) { return none }
  @camera.place_of(vec2(F32(x), F32(y)))
}
