// Draws the ice. Each chunk is a speck with a short tail, as in a long exposure.
import graphics { RenderPass }
import shading { Rgb, Rgba, Vec2, exp, noise, random, rgb, saturate, smoothstep, sqrt, srgb, vec2 }
import ../motion/chunk { Chunk, starting_radius }
import ../motion/collisions { starting_density }
import ../motion/ice { Ice }
import ../motion/orbits
import ../rules/names { MoonName }
import ./camera { Camera }

// In planet radii, for a chunk whose speed is 1.
const tail_length: F32 = 0.26

// Ice from a shattered moon keeps that moon's color, so it can be followed as it spreads.
const stains = MoonName.all.map(name => srgb(name.color) * 1.6)

// `offset` is measured from the chunk, along its path and across it. That and `tail` are in the
// chunk's own radii.
data Speck { offset: Vec2, tail: F32, light: Rgba }

// Adds up the chunks. A pixel's alpha is how much ice it has, where the starting disk averages 1,
// and its color is scaled by that.
pub fn draw(edit pass: RenderPass, ice: Ice, camera: Camera, pixel_size: F32) {
  window = camera.window()

  // Each chunk is one triangle of a single mesh, since many GPUs are slow at tiny instances.
  pass.draw(
    :triangles,
    3 * ice.chunks.size,
    1,
    :sum,
    (vertex, _) => {
      chunk = ice.chunks.items()[vertex / 3]
      if chunk.fate is not :orbiting { return none }
      (at, speck) = corner(chunk, vertex, camera, pixel_size)
      (window.project(camera.turned(at)), speck)
    },
    (_, speck, _) => speck.light * speck.coverage(),
  )
}

fn corner(chunk: Chunk, vertex: Size, camera: Camera, pixel_size: F32) -> (Vec2, Speck) {
  number = vertex / 3
  bulk = 0.95 + 7 * random(number + 200_000).powi(160)
  radius = max(0.0042 + 0.0007 * bulk, 1.1 * pixel_size)

  // From a moon, nearby ice seems to crawl. Its tails are stretched, to show which way it flows.
  motion = chunk.velocity - chunk.at.perpendicular() * camera.turn_rate
  tail = 2 + sqrt(motion.length()) * tail_length / radius
  offset: Vec2 = match vertex % 3 {
    0 => vec2(-tail, 0)
    1 => vec2(1, 1.5)
    else => vec2(1, -1.5)
  }

  area = (0.37 * tail + 2) * radius * radius
  light = color_of(chunk, number).opaque() * (bulk / (starting_density * area))
  at = chunk.at + offset.rotate(motion.normalize_or_zero()) * radius
  (at, Speck { offset, tail, light })
}

fn Speck.coverage(self) -> F32 {
  head = smoothstep(1, 0.4, @offset.length())
  fade = saturate(1 + @offset.x / @tail)
  head * 1.2 + saturate(min(fade * 1.2, 1) - @offset.y.abs()) * saturate(1 - @offset.x) * 0.85
}

// Calm ice keeps the color of the place where it started, so ripples and mixing show as bent and
// blended threads. Ice that's been kicked into an oval orbit glows until it's calm again.
fn color_of(chunk: Chunk, number: Size) -> Rgb {
  if chunk.stain is some(moon) { return stains[Int(moon)] }

  home = starting_radius(number)
  threads = noise(vec2(home * 9, 0.5)) * 0.5 + noise(vec2(home * 37, 3.5)) * 0.5
  calm = rgb(0.14, 0.2, 0.62)
    .mix(rgb(0.17, 0.52, 0.95), smoothstep(1.4, 1.95, home))
    .mix(rgb(0.62, 0.9, 1.15), smoothstep(1.9, 2.45, home))
    .mix(rgb(0.36, 0.33, 0.95), smoothstep(2.5, 3.05, home))
  stirred = orbits.eccentricity(chunk.at, chunk.velocity)
  hot = rgb(1.45, 0.8, 0.28).mix(rgb(1.4, 0.3, 0.16), smoothstep(0.02, 0.2, stirred))
  (calm * (0.6 + 0.8 * threads)).mix(hot, smoothstep(0.003, 0.022, stirred))
}

// Draws the ice that `draw` added up over `behind`. `haze` is a blurred copy of it.
pub fn over(behind: Rgb, ice: Rgba, haze: Rgba, sunlight: F32) -> Rgb {
  // Thin ice is dimmed so that gaps look dark, and thick ice levels off before it loses its color.
  contrast = (0.5 + 0.5 * smoothstep(0.2, 0.65, ice.a)) / (1 + 0.3 * ice.a)
  shine = ice.rgb() * (0.54 * contrast) + haze.rgb() * 0.05
  behind * exp(-2 * ice.a) + shine * rgb(0.1, 0.11, 0.17).mix(rgb(1, 1, 1), sunlight)
}
