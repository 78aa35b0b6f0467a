// The strip beneath the rings, with its scales.
import browser
import graphics
import ../picture/record
import ../rules/clock
import ../rules/credit
import ../rules/history { Row }
import ../rules/lanes { farthest_km, lane_km, planet_km, strip_end_km }
import ./dot { Dot }
import ./hand
import ./probe
import ./show
import ./survey

var screen: HTMLCanvasElement? = none

task draw {
  run while show.has_gpu == true and @screen is some(canvas)

  loop {
    _ = await Window.next_frame()
    graphics.resize_to_display(canvas)
    record.draw(canvas, survey.densities, survey.record, show.present_time)
  }
}

fn percent_across(km: Int) -> F64 { 100.0 * F64(km - planet_km) / F64(strip_end_km - planet_km) }

fn touch(event: PointerEvent) {
  km_per_pixel = F64(strip_end_km - planet_km) / max(event.width, 1.0)
  probe.touch(planet_km + (event.x * km_per_pixel).to_int_clamped(), km_per_pixel, event)
}

pub view Strip() {
  <section class="strip">
    <Caption/>
    <div class="record" style.--graph-height="{record.graph_percent}%">
      <canvas
        id="record"
        role="img"
        aria-label="The density of the rings at each distance, over the whole time since 0:00."
        on.mount={@screen = element}
        on.pointerdown={touch(event)}
      ></canvas>
      if survey.abandoned is some(row) { <DashedLine row={row}/> }
      <Marks/>
      <Cursor/>
      <Times/>
    </div>
    <div class="scale">
      for km in 80_000..=200_000 by 40_000 {
        <span style.left="{percent_across(km)}%">"{km.with_commas()} km"</span>
      }
    </div>
    <Key/>
  </section>
}

// Each density is a multiple of the starting disk's.
table Swatch | label: Str   | density: F32 {
  empty      | "No ice"     | 0
  thin       | "Half"       | 0.5
  usual      | "As at 0:00" | 1
  dense      | "Double"     | 2
  densest    | "Five times" | 5
}

view Key() {
  <div class="key" role="group" aria-label="Key to the strip">
    <p>
      for swatch in Swatch.all {
        color = record.shade(swatch.density).to_srgb() * 255
        (red, green, blue) = (F64(color.r), F64(color.g), F64(color.b))
        <span><i class="swatch" style.color="rgb({red} {green} {blue})"></i>{swatch.label}</span>
      }
    </p>
    <p>
      <span><i class="dot"></i>"A moon"</span>
      <span><b>"2:1"</b>"Ice goes round twice to that moon's once"</span>
    </p>
  </div>
}

view Caption() {
  <div class="caption">
    <h2>"Density of each orbit"</h2>
    <p class="verdict">
      // The figures in the reason keep changing, so a screen reader announces only the headline.
      <strong role="status">{probe.found?.headline() else ""}</strong>
      if probe.found is some(finding) {
        " {finding.reason()}"
      } else if show.is_looking_back and survey.census is none {
        "Counting the ice…"
      } else if survey.open_gaps.is_empty() {
        "There are no gaps yet."
      } else {
        "Touch a gap, here or in the rings, to ask which moon made it."
      }
    </p>
    <button class="small" disabled={survey.open_gaps.is_empty()} on.click={probe.touch_next_gap()}>
      "Next gap"
    </button>
  </div>
}

view DashedLine(row: Row) {
  reading = clock.reading(row.time)
  points = List.filled_by(record.lanes_shown, lane => {
    height = record.height_for(F32(row.densities[lane]) / 100)
    "{lane}.5,{F64(1 - height).to_fixed(3)}"
  })

  <div class="abandoned" role="img" aria-label="A dashed line of the abandoned try at {reading}.">
    <svg viewBox="0 0 {record.lanes_shown} 1" preserveAspectRatio="none">
      <polyline points={points.join(" ")}/>
    </svg>
    <span>{reading}</span>
  </div>
}

// Marks the touched gap, each moon's orbit, and where the ice keeps time with one moon.
view Marks() {
  if probe.gap is some(gap) {
    (left, right) = (percent_across(gap.inner()), percent_across(gap.outer()))
    <div class="touched-gap" style.left="{left}%" style.width="{right - left}%"></div>
    if gap.outer() > strip_end_km {
      <span class="runs-off" role="img" aria-label="The gap runs off the strip's end.">"→"</span>
    }
  }
  for moon in hand.visible_moons {
    <div class="moon-mark" style.left="{percent_across(moon.orbit)}%"><Dot name={moon.name}/></div>
  }

  marked = hand.carried else (probe.culprit else (show.selected else return))

  for i, (ratio, km) in credit.main_resonances(marked.orbit) key i {
    <div class="ratio-mark" style.left="{percent_across(km)}%">
      <span><Dot name={marked.name}/>"{ratio.ice}:{ratio.moon}"</span>
    </div>
  }
}

// The past runs evenly from the present at its top to 0:00 at its bottom.
fn percent_down(time: Duration) -> F64 {
  if show.present_time == 0s {
    0.0
  } else {
    100.0 - 100.0 * time.float_seconds() / show.present_time.float_seconds()
  }
}

view Times() {
  halfway = (show.present_time / 2).round_down(1s)

  <div class="times">
    <span class="latest">{clock.reading(show.present_time)}</span>
    if halfway >= 5s {
      <span class="halfway" style.top="{percent_down(halfway)}%">{clock.reading(halfway)}</span>
    }
    <span class="earliest">"0:00"</span>
    if show.is_looking_back {
      <div class="moment-mark" style.top="{percent_down(show.time)}%"></div>
    }
  </div>
}

// The keyboard's way to touch the strip. It steps through the middle of each lane, and waits at the
// strip's edge for those beyond.
view Cursor() {
  (first, last) = (planet_km + lane_km / 2, farthest_km - lane_km / 2)
  mid_disk = (lanes.disk_inner_km + lanes.disk_outer_km + lane_km) / 2
  km = (probe.last_km else mid_disk).clamp(first, last)
  (across, label) = (min(percent_across(km), 100.0), "{km.with_commas()} km")

  <input
    type="range"
    aria-label="Distance to ask about"
    aria-valuetext={label}
    min={first}
    max={last}
    step={lane_km}
    value={km}
    on.input={probe.touch_exactly(value)}
  />
  <div class="cursor" style.left="{across}%"><span style.translate="{-across}%">{label}</span></div>
}
