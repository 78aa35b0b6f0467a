// The planet, seen from above its pole, where a six-sided storm turns.
import shading { Rgb, Vec2, cos, direction, exp, noise, rgb, saturate, sin, smoothstep, vec2 }
import ./sky { sun }

// Draws the planet and its air over `behind`. `spin` is how far the planet has turned, `turn` is
// the camera's, and `blur` is the width of a pixel.
pub fn over(behind: Rgb, at: Vec2, spin: F32, turn: F32, blur: F32) -> Rgb {
  distance = at.length()
  if distance > 1.4 { return behind }

  dayside = smoothstep(-0.5, 0.9, at.dot(sun.xy()))
  air = rgb(0.35, 0.5, 0.9) * (exp(-(distance - 1).abs() * 42) * (0.015 + dayside * 0.4))
  normal = sky.ball_normal(at)
  facing = normal.dot(sun)
  daylight = rgb(1, 0.45, 0.25).mix(rgb(1.2, 1.12, 1), smoothstep(-0.05, 0.35, facing))
    * saturate(facing * 0.92 + 0.08).pow(1.25)

  // The night side is lit by the rings, and most of all near the equator.
  ringlight = rgb(0.014, 0.03, 0.13) * (0.3 + distance.powi(3))
  surface = clouds(at.rotate(direction(-spin - turn)), spin) * (daylight + ringlight)
  behind.mix(surface, smoothstep(1 + blur, 1 - blur, distance)) + air
}

fn clouds(at: Vec2, spin: F32) -> Rgb {
  from_pole = min(at.length(), 1).asin()
  corners = cos(6 * at.y.atan2(at.x + 1e-6)) * 0.011 * smoothstep(0.2, 0, (from_pole - 0.28).abs())
  blown = at.rotate(direction(sin(from_pole * 14) * (0.5 + 0.25 * sin(spin))))
  eddies = noise(blown * 7 + 20) * 0.035 + noise(blown * 19 + 40) * 0.014
  latitude = from_pole + corners + (eddies - 0.025) * smoothstep(0.1, 0.6, from_pole)
  belts = noise(vec2(latitude * 11, 0.5)) * 0.65 + noise(vec2(latitude * 41, 5.5)) * 0.35
  gold = rgb(0.5, 0.24, 0.09).mix(rgb(0.98, 0.78, 0.46), smoothstep(0.15, 0.8, belts))
  storm = rgb(0.07, 0.2, 0.3).mix(rgb(0.3, 0.5, 0.55), belts) * smoothstep(-0.03, 0.06, latitude)
  storm.mix(gold, smoothstep(0.26, 0.31, latitude))
}
