// The record of the rings' density, and the strip that shows it. Distance from the planet runs
// across. At the top is a graph of the present, and the past sinks away below it.
import browser
import graphics { Frame, Grid }
import shading { Rgb, Vec2, black, exp, floor, fract, mix, modulo, rgb, smoothstep, vec2 }
import ../rules/lanes { lane_km, planet_km, strip_end_km }

pub const rows_per_second = 4

const lanes_shown = (strip_end_km - planet_km) / lane_km
const seconds_kept = 120
const row_count = seconds_kept * rows_per_second

// The share of the strip's height that the graph has.
const graph_height: F32 = 0.36

// The rows are used in rotation, and the starting disk's density is 1. A tick is one row's time.
pub type Record { rows: Grid<F32>, newest: Size = 0, latest_tick: Int? = none }

pub fn Record.new() -> Record { Record { rows: Grid.filled(lanes_shown, row_count, F32(0)) } }

// Fills every row that has come due since the last count, or else replaces the newest. The first
// densities fill the whole record, as the disk was undisturbed before then.
pub fn Record.add(edit self, percentages: [Int], seconds: F64) {
  tick = (seconds * F64(rows_per_second)).to_int_clamped()
  due = @latest_tick.map(latest => (tick - latest).clamp(1, row_count)) else row_count
  (@newest, @latest_tick) = (tick.floor_mod(row_count), tick)

  densities = percentages.map(percent => F32(percent) / 100)
  newest = @newest
  @rows.update((lane, row, edit density) => {
    age = if row <= newest { newest - row } else { newest + row_count - row }
    if age < due { density = densities[lane] }
  })
}

pub fn Record.draw(self, canvas: HTMLCanvasElement) {
  frame = Frame.new(canvas)
  graph_pixels = vec2(F32(frame.width), F32(frame.height) * graph_height)
  frame.render_to_screen(black, (edit pass) => pass.fill(pixel => {
    if pixel.uv.y < graph_height {
      @graph_at(pixel.uv.x, 1 - pixel.uv.y / graph_height, graph_pixels)
    } else {
      @past_at(pixel.uv.x, (pixel.uv.y - graph_height) / (1 - graph_height))
    }
  }))
}

// The graph levels off, so that it has room for a herded band as well as for a shallow dip.
fn height_for(density: F32) -> F32 { density / (density + 1.4) }

fn Record.graph_at(self, across: F32, height: F32, pixels: Vec2) -> Rgb {
  density = @density_at(across, 0)
  above = (height - height_for(density)) * pixels.y
  slope = (height_for(@density_at(across + 1 / pixels.x, 0)) - height_for(density)) * pixels.y
  on_line = exp(-above * above / (1 + slope * slope))
  body = shade(density) * (0.25 + 0.6 * exp(min(above, 0) / 7))
  line = rgb(0.6, 0.75, 0.9) * (on_line * smoothstep(-0.05, 0.2, density))
  shade(0).mix(body, smoothstep(0.5, -0.5, above)) + line
}

// Recent seconds get more room than old ones, so that a change shows at once.
fn Record.past_at(self, across: F32, depth: F32) -> Rgb {
  age = depth * depth * F32(row_count - 3)
  sum = @density_at(across, age) + @density_at(across, age + 1) + @density_at(across, age + 2)
  shade(sum / 3) * (1 - 0.45 * depth)
}

// `across` runs from 0 to 1, and `age` is in rows.
fn Record.density_at(self, across: F32, age: F32) -> F32 {
  row = modulo(F32(@newest) - floor(age) + 0.5, F32(row_count)).to_int_clamped(0, row_count - 1)
  lane = across * F32(lanes_shown) - 0.5
  left = floor(lane).to_int_clamped(-1, lanes_shown)
  mix(@rows.at(left, row), @rows.at(left + 1, row), fract(lane))
}

fn shade(density: F32) -> Rgb {
  rgb(0.001, 0.0018, 0.005)
    .mix(rgb(0.02, 0.025, 0.16), smoothstep(0, 0.6, density))
    .mix(rgb(0.06, 0.27, 0.58), smoothstep(0.45, 1.15, density))
    .mix(rgb(0.6, 0.87, 1), smoothstep(1, 2.4, density))
    .mix(rgb(1, 0.72, 0.32), smoothstep(2.4, 5, density))
}
