// Circles drawn over the rings, to point out an orbit or a gap.
import graphics { RenderPass }
import shading { Rgba, Vec2, black, saturate, sin, smoothstep, srgb, transparent }
import ../motion/orbits
import ../rules/credit
import ../rules/gaps { Gap }
import ../rules/moon { Moon }

// A line at each of two radii, which may be the same, and a wash of color between them.
pub data Guide { inner: F32, outer: F32, color: Rgba, is_dashed: Bool = false }

pub fn orbit_of(moon: Moon) -> Guide {
  radius = orbits.radii(moon.orbit)
  Guide { inner: radius, outer: radius, color: srgb(moon.name.color).with_alpha(0.9) }
}

// A gap has the color of the moon that it's credited to, or is white if it's unexplained.
pub fn around(gap: Gap, culprit: Moon?) -> Guide {
  color = srgb(culprit?.name.color else 0xffffff).opaque()
  Guide { inner: orbits.radii(gap.inner()), outer: orbits.radii(gap.outer()), color }
}

// Dashed circles where the ice would keep time with a moon.
pub fn resonances_of(moon: Moon) -> List<Guide> {
  credit.main_resonances(moon.orbit).map(((_, km)) => Guide {
    inner: orbits.radii(km),
    outer: orbits.radii(km),
    color: srgb(moon.name.color).with_alpha(0.8),
    is_dashed: true,
  })
}

pub fn draw(edit pass: RenderPass, guides: [Guide], line_width: F32) {
  if guides.is_empty() { return }
  pass.fill_with_alpha(:premultiplied, pixel => {
    at = pixel.position_2d()
    var color = transparent
    for guide in guides {
      // A wider dark line goes underneath, so that the guide shows on bright ice.
      color = color
        .mix(black.opaque(), 0.8 * guide.cover_at(at, 2.5 * line_width))
        .mix(guide.color.rgb().opaque(), guide.cover_at(at, line_width))
    }

    color
  })
}

fn Guide.cover_at(self, at: Vec2, line_width: F32) -> F32 {
  outside = max(@inner - at.length(), at.length() - @outer) / line_width
  line = smoothstep(1.2, 0.2, outside.abs())
  dash = if @is_dashed { saturate(3 * sin(90 * at.y.atan2(at.x + 1e-6))) } else { 1 }
  max(line * dash, 0.035 * saturate(-outside)) * @color.a
}
