// The strip. Distance from the planet runs across. At the top is a graph of the time shown, and
// below it the whole past runs down to 0:00.
import browser
import gpu
import graphics { Frame }
import shading { Rgb, Vec2, exp, floor, fract, mix, rgb, saturate, smoothstep, transparent, vec2 }
import ../rules/history { History }
import ../rules/lanes { lane_km, planet_km, strip_end_km }

pub const lanes_shown = (strip_end_km - planet_km) / lane_km

// The share of the strip's height that the graph has. The style sheet gets it as --graph-height.
pub const graph_percent = 36
const graph_height = F32(graph_percent) / 100

// A History as the GPU reads it, with one row's lanes after another's.
pub type Record { seconds: gpu.Buffer<F32>, rows: gpu.Buffer<F32> }

// It's none until there's been a count.
pub fn Record.of(past: History) -> Record? {
  if past.rows.is_empty() { return none }

  var rows = List<F32>.filled(past.rows.size * lanes_shown, 0)
  for at, row in past.rows { write_row(edit rows, at, row.densities) }
  Record {
    seconds: gpu.Buffer.of(past.rows.map(row => F32(row.time.float_seconds()))),
    rows: gpu.Buffer.of(rows),
  }
}

// On the GPU, the starting disk's density is 1.
fn write_row(edit rows: List<F32>, row: Int, percentages: [Int]) {
  for lane in 0..lanes_shown {
    rows[row * lanes_shown + lane] = F32(percentages[lane]) / 100
  }
}

// The graph is left empty if there are no `percentages`.
pub fn draw(canvas: HTMLCanvasElement, percentages: [Int], record: Record?, now: Duration) {
  frame = Frame.new(canvas)
  graph_pixels = vec2(F32(frame.width), F32(frame.height) * graph_height)
  seconds = F32(now.float_seconds())
  frame.render_to_screen(shade(0), (edit pass) => {
    if record is some(past) {
      pass.fill(pixel => {
        depth = (pixel.uv.y - graph_height) / (1 - graph_height)
        shade(if depth < 0 { 0 } else { past.density_at(pixel.uv.x, (1 - depth) * seconds) })
      })
    }

    if percentages.is_empty() { return }
    var row = List<F32>.filled(lanes_shown, 0)
    write_row(edit row, 0, percentages)
    graph = gpu.Buffer.of(row)
    pass.fill_with_alpha(:premultiplied, pixel => {
      height = 1 - pixel.uv.y / graph_height
      if height <= 0 { return transparent }
      graph_at(graph, pixel.uv.x, height, graph_pixels).opaque()
    })
  })
}

// The graph levels off, so that it has room for a herded band as well as for a shallow dip.
pub fn height_for(density: F32) -> F32 { density / (density + 1.4) }

fn graph_at(graph: gpu.Buffer<F32>, across: F32, height: F32, pixels: Vec2) -> Rgb {
  density = density_in(graph, 0, across)
  above = (height - height_for(density)) * pixels.y
  slope = (height_for(density_in(graph, 0, across + 1 / pixels.x)) - height_for(density)) * pixels.y
  on_line = exp(-above * above / (1 + slope * slope))
  body = shade(density) * (0.25 + 0.6 * exp(min(above, 0) / 7))
  line = rgb(0.6, 0.75, 0.9) * (on_line * smoothstep(-0.05, 0.2, density))
  shade(0).mix(body, smoothstep(0.5, -0.5, above)) + line
}

// Blends the counts on either side of a time. The newest lasts until the next comes.
fn Record.density_at(self, across: F32, seconds: F32) -> F32 {
  times = @seconds.items()
  next = times.partition_point(time => time <= seconds)
  (before, after) = (max(next - 1, 0), min(next, times.size - 1))
  share = saturate((seconds - times[before]) / max(times[after] - times[before], 1e-6))
  mix(density_in(@rows, before, across), density_in(@rows, after, across), share)
}

// `across` runs from 0 to 1.
fn density_in(rows: gpu.Buffer<F32>, row: Int, across: F32) -> F32 {
  lane = max(across * F32(lanes_shown) - 0.5, 0)
  left = floor(lane).to_int_clamped(0, lanes_shown - 1)
  right = min(left + 1, lanes_shown - 1)
  mix(rows.items()[row * lanes_shown + left], rows.items()[row * lanes_shown + right], fract(lane))
}

pub fn shade(density: F32) -> Rgb {
  rgb(0.001, 0.0018, 0.005)
    .mix(rgb(0.02, 0.025, 0.16), smoothstep(0, 0.6, density))
    .mix(rgb(0.06, 0.27, 0.58), smoothstep(0.45, 1.15, density))
    .mix(rgb(0.6, 0.87, 1), smoothstep(1, 2.4, density))
    .mix(rgb(1, 0.72, 0.32), smoothstep(2.4, 5, density))
}
