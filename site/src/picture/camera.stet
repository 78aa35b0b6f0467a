// Converts between places in the world and the canvas's CSS pixels.
import shading { Camera2d, Vec2, vec2 }

// This many planet radii fit between the middle of the canvas and its nearest edge.
const reach: F32 = 3.7

// `planet` is where the planet's center is drawn, and `scale` is its radius, both in pixels.
pub data Camera { size: Vec2, planet: Vec2, scale: F32 }

pub fn Camera.fitted(size: Vec2) -> Camera {
  Camera { size, planet: size / 2, scale: max(min(size.x, size.y), 1) / (2 * reach) }
}

pub fn Camera.pixel_of(self, at: Vec2) -> Vec2 { @planet + at * @scale }

pub fn Camera.place_of(self, pixel: Vec2) -> Vec2 { (pixel - @planet) / @scale }

pub fn Camera.window(self) -> Camera2d {
  Camera2d { top_left: @planet / -@scale, size: @size / @scale }
}
