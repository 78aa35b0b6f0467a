// The stars behind the planet, and the sunlight that falls on everything.
import shading { Rgb, Vec2, Vec3, exp, floor, noise, random, rgb, smoothstep, sqrt, vec2, vec3 }

// The direction of the sun, which is low in the top left. z points at the viewer.
pub const sun: Vec3 = vec3(-0.76, -0.51, 0.4)

// `pixel` is in CSS pixels, so the stars stay as they are when the view is zoomed.
pub fn color_at(pixel: Vec2) -> Rgb {
  clouds = noise(pixel / 310) * 0.6 + noise(pixel / 120 + 7) * 0.28 + noise(pixel / 47) * 0.12
  nebula = rgb(0.002, 0.007, 0.017).mix(rgb(0.011, 0.004, 0.016), noise(pixel / 520 + 3))
  rgb(0.0008, 0.0012, 0.0035)
    + nebula * smoothstep(0.3, 1, clouds)
    + stars(pixel, 19, 0.75) * 0.09
    + stars(pixel + 400, 83, 1.05) * 0.7
}

// Each square of a grid has one star somewhere in it, and most are very faint.
fn stars(pixel: Vec2, spacing: F32, radius: F32) -> Rgb {
  square = (pixel / spacing).map(floor)
  seed = (square.x + square.y * 997).to_int_clamped(0, 10_000_000) * 4
  star = (square + 0.1 + vec2(random(seed), random(seed + 1)) * 0.8) * spacing
  tint = rgb(1, 0.8, 0.6).mix(rgb(0.6, 0.78, 1), random(seed + 2))
  tint * (random(seed + 3).powi(6) * exp(-(pixel - star).length_squared() / (radius * radius)))
}

// This is 0 in the planet's shadow, and 1 elsewhere on the rings.
pub fn sunlight_at(at: Vec2) -> F32 {
  behind = min(at.dot(sun.xy()), 0)
  smoothstep(0.95, 1.04, sqrt(max(at.length_squared() - behind * behind, 0)))
}

// The way that a ball of radius 1 faces, at this offset from its center.
pub fn ball_normal(offset: Vec2) -> Vec3 {
  Vec3.of(offset, sqrt(max(1 - offset.length_squared(), 0)))
}
