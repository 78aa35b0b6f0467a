// The strip beneath the rings, with its scales.
import browser
import graphics
import ../rules/lanes { farthest_km, planet_km }
import ./show
import ./survey

var screen: HTMLCanvasElement? = none

task draw {
  run while show.has_gpu == true and @screen is some(canvas)

  loop {
    _ = await Window.next_frame()
    graphics.resize_to_display(canvas)
    if survey.record is some(record) { record.draw(canvas) }
  }
}

fn percent_across(km: Int) -> F64 { 100.0 * F64(km - planet_km) / F64(farthest_km - planet_km) }

pub view Strip() {
  <section class="strip">
    <div class="caption"><h2>"Density of each orbit"</h2></div>
    <div class="record">
      <canvas
        id="record"
        role="img"
        aria-label="The density of the rings at each distance, over the last two minutes."
        on.mount={@screen = element}
      ></canvas>
      <span class="now">"now"</span>
      <span class="lately">"30 s ago"</span>
      <span class="long-ago">"2 min ago"</span>
    </div>
    <div class="scale">
      for km in 80_000..=200_000 by 40_000 {
        <span style.left="{percent_across(km)}%">"{km.with_commas()} km"</span>
      }
    </div>
  </section>
}
