// Puts the picture together, from the stars at the back to the planet in front.
import browser
import graphics { Frame, Texture }
import math
import shading { Vec2, black, direction, ln, sqrt, transparent }
import ../motion/body { Body }
import ../motion/orbits
import ../world { World }
import ./camera { Camera }
import ./guides { Guide }
import ./moons
import ./planet
import ./rings
import ./sky

pub fn draw(
  canvas: HTMLCanvasElement,
  camera: Camera,
  world: World,
  bodies: [Body],
  marks: [Guide],
) {
  var frame = Frame.new(canvas)
  window = camera.window()
  pixel_size = window.size.y / F32(frame.height)
  ice = frame.render_to_texture(frame.width, frame.height, transparent, (edit pass) => {
    rings.draw(edit pass, world.ice, camera, pixel_size)
  })

  // The dust stands for all that's too fine to draw, and fills the holes between the chunks.
  dust = blurred(edit frame, ice, camera.size, 2)
  haze = blurred(edit frame, dust, camera.size, 7)
  spin = F32((orbits.units_of(world.time) * 0.05).floor_mod(math.tau))
  frame.render_to_screen(black, (edit pass) => {
    pass.camera = window
    pass.fill(pixel => {
      at = pixel.position_2d()
      stars = sky.color_at(pixel.uv * camera.size)
      ice_here = ice.sample(pixel.uv).mix(dust.sample(pixel.uv), 0.35)
      lit = rings.over(stars, ice_here, haze.sample(pixel.uv), sky.sunlight_at(at))
      planet.over(lit, at, spin, camera.turn, pixel_size)
    })

    guides.draw(edit pass, marks, 1 / camera.scale)
    moons.draw(edit pass, bodies, camera, pixel_size)
  })
}

const blur_samples = 12

// Turning by this much each time spreads samples evenly around a point.
const golden_angle: F32 = 2.39996

// A small, soft copy of a texture. Its `size` and the blur's `radius` are in CSS pixels.
fn blurred(edit frame: Frame, texture: Texture, size: Vec2, radius: F32) -> Texture {
  (width, height) = ((size.x / 2).to_int_clamped(1, 2048), (size.y / 2).to_int_clamped(1, 2048))
  frame.render_to_texture(width, height, transparent, (edit pass) => {
    pass.fill_with_alpha(:replace, pixel => {
      var sum = transparent
      for k in 0..blur_samples {
        distance = radius * sqrt(-ln((F32(k) + 0.5) / F32(blur_samples)))
        ice = texture.sample(pixel.uv + direction(F32(k) * golden_angle) * distance / size)

        // Without this limit, a thread of very dense ice would swell into a fat, blocky band.
        sum += ice / max(ice.a / 2.5, 1)
      }

      sum / F32(blur_samples)
    })
  })
}
