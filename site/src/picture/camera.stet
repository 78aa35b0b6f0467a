// Converts between places in the world and the canvas's CSS pixels.
import shading { Camera2d, Vec2, direction }

// At first, this many planet radii fit between the middle of the canvas and its nearest edge.
const reach: F32 = 3.7

// `planet` is where the planet's center is drawn, and `scale` is its radius, both in pixels. The
// world is shown turned by the angle `turn`, and `turn_rate` is how fast the camera orbits. The sun
// and the stars turn with the camera, since they'd be dizzying otherwise.
pub data Camera { size: Vec2, planet: Vec2, scale: F32, turn: F32 = 0, turn_rate: F32 = 0 }

pub fn Camera.fitted(size: Vec2) -> Camera {
  Camera { size, planet: size / 2, scale: max(min(size.x, size.y), 1) / (2 * reach) }
}

pub fn Camera.turned(self, at: Vec2) -> Vec2 { at.rotate(direction(@turn)) }

pub fn Camera.pixel_of(self, at: Vec2) -> Vec2 { @planet + @turned(at) * @scale }

pub fn Camera.place_of(self, pixel: Vec2) -> Vec2 {
  ((pixel - @planet) / @scale).rotate(direction(-@turn))
}

// The part of the turned world that the canvas shows.
pub fn Camera.window(self) -> Camera2d {
  Camera2d { top_left: @planet / -@scale, size: @size / @scale }
}
