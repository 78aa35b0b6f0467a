// Draws the moons, each as a lumpy ball in a glow of its own color.
import gpu
import graphics { RenderPass }
import shading { Quad, Rgb, Rgba, Vec2, exp, mix, noise, saturate, smoothstep, srgb, vec2, white }
import ../motion/body { Body }
import ./camera { Camera }
import ./sky { sun }

data Ball { at: Vec2, radius: F32, color: Rgb }

// In the ball's own radii.
const glow_reach: F32 = 2.6

// A small moon would be lost among the ice, so each is drawn a few pixels larger than it is.
pub fn drawn_radius(moon: Body, camera: Camera) -> F32 { moon.radius + 3 / camera.scale }

pub fn draw(edit pass: RenderPass, moons: [Body], camera: Camera, pixel_size: F32) {
  balls = moons.map(moon => Ball {
    at: camera.turned(moon.at),
    radius: drawn_radius(moon, camera),
    color: srgb(moon.name.color),
  })

  pass.draw_quads(
    gpu.Buffer.of(balls),
    :premultiplied,
    ball => Quad.square(ball.at, ball.radius * glow_reach),
    (pixel, ball) => ball.color_at(pixel.position_2d(), pixel_size),
  )
}

fn Ball.color_at(self, at: Vec2, pixel_size: F32) -> Rgba {
  offset = (at - @at) / @radius

  // A moon keeps one face to the planet. Its color doubles as the seed for its shape.
  facing = @at.normalize_or_zero()
  ground = offset.rotate(vec2(facing.x, -facing.y)) + vec2(@color.g, @color.b) * 50 + 5
  lumpy = offset * (0.92 + 0.16 * noise(ground * 1.4))
  relief = noise(ground * 3) * 0.6 + noise(ground * 8) * 0.4
  daylight = saturate(sky.ball_normal(lumpy).dot(sun) + 0.35 * relief)
  light = 0.1 + daylight * mix(0.3, 1.1, sky.sunlight_at(at))
  surface = @color.mix(white, 0.3 * relief) * (light * (0.65 + 0.5 * relief))

  // The glow also darkens the ice behind it, which sets the moon off from a bright ring.
  distance = offset.length()
  glow = exp(1.3 * (1 - distance)) * smoothstep(glow_reach, 1.4, distance)
  edge = pixel_size / @radius
  ((@color * 0.16).with_alpha(0.9) * min(glow, 1)).mix(
    surface.opaque(),
    smoothstep(1 + edge, 1 - edge, lumpy.length()),
  )
}
