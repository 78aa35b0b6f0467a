// The list of moons, and the controls for the one that's selected.
import ../rules/merger { Merger }
import ../rules/moon { Mass, Moon, Orbit, farthest_orbit_km, nearest_orbit_km }
import ../rules/names { MoonName }
import ./dot { Dot }
import ./show
import ./slider { Slider, Step }
import ./survey
import ./viewpoint

// Each stop on the slider is about half as heavy again as the last.
const masses: [Mass; _] = [
  1, 2, 3, 5, 8, 12, 20, 30, 40, 70, 100, 150, 200, 300, 500, 700, 1000, 1500, 2000, 3000, 5000,
  7000, 10_000,
]

// Each merge gets new controls, so that a double click doesn't merge twice.
var merges = 0

fn merge(name: MoonName) {
  done = show.merge(name) else return
  viewpoint.ride_on_after(done)
  @merges += 1

  // The keyboard carries on from the new button, or from the moon if that's disabled.
  can_go_on = show.timeline?.present.merger_for(done.merged.name) is not none
  Window.focus(if can_go_on { "merge" } else { "moon-{done.merged.name.name}" })
}

pub view Editor() {
  if show.moons.is_empty() { return }
  <section class="editor">
    <h2>"Moons"</h2>
    <div class="moon-list">
      for moon in show.moons {
        <button
          id="moon-{moon.name.name}"
          class="small"
          aria-pressed={moon.name == show.selected?.name}
          on.click={show.select(moon.name)}
        >
          <Dot name={moon.name}/>
          {moon.name.title}
        </button>
      }
    </div>
    if show.selected is some(moon) { <Settings moon={moon} key={(moon.name, @merges)}/> }
  </section>
}

// A millionth is 0.0001%, so four decimals are always enough.
fn as_percentage(mass: Mass) -> Text {
  var digits = "{mass / 10_000}.{(mass % 10_000).zero_pad(4)}"
  while digits.ends_with("0") { digits.truncate(digits.size - 1) }
  "{digits.strip_suffix(".") else digits}%"
}

view Settings(moon: Moon) {
  gathered = survey.census?.on_moon(moon.name).with_noun("chunk", "chunks") else "…"
  mass = "{as_percentage(moon.mass)} of the planet"
  orbit = "{moon.orbit.with_commas()} km"

  // A merged mass has a stop for as long as it lasts, so that a step from it skips none.
  stops =
    masses.filter(stop => stop < moon.mass) + [moon.mass] + masses.filter(stop => stop > moon.mass)

  <MoonSlider
    title="Mass"
    words={mass}
    setting={masses.count(stop => stop < moon.mass)}
    min="0"
    max={stops.size - 1}
    on.step={
      if stops.get(value.setting) is some(chosen) {
        show.slide(Moon { ..moon, mass: chosen }, :given_mass, value.pointer)
      }
    }
  />
  <MoonSlider
    title="Orbit"
    words={orbit}
    setting={moon.orbit}
    min={nearest_orbit_km}
    max={farthest_orbit_km}
    step="100"
    on.step={
      if Orbit.of(value.setting) is some(chosen) {
        show.slide(Moon { ..moon, orbit: chosen }, :moved, value.pointer)
      }
    }
  />
  <p>"Has gathered" <b>{gathered}</b></p>
  <div class="actions">
    is_ridden = viewpoint.ridden?.name == moon.name
    <button
      class="small"
      aria-pressed={is_ridden}
      on.click={if is_ridden { viewpoint.stop_riding() } else { viewpoint.ride_with(moon) }}
    >
      "Ride along"
    </button>
    <button class="small" disabled={show.is_looking_back} on.click={show.shatter(moon.name)}>
      "Shatter"
    </button>
    <MergeButton moon={moon}/>
  </div>
}

view MergeButton(moon: Moon) {
  neighbor = merger.neighbor_of(moon, show.moons)
  can_merge = neighbor is some(other) and Merger.of(moon, other) is not none

  <button
    id="merge"
    class="small"
    disabled={not can_merge or show.is_looking_back}
    on.click={merge(moon.name)}
  >
    match neighbor {
      none => "Merge"
      some(other) if can_merge => "Merge with {other.name.title}"
      some(_) => "Too heavy to merge"
    }
  </button>
}

view MoonSlider(title: Str, words: Str, setting: Int, on.step: Step, ...input) {
  <label>
    <span>{title} <b>{words}</b></span>
    <Slider
      aria-label={title}
      aria-valuetext={words}
      disabled={show.is_looking_back}
      ...
      setting={setting}
      on.press={show.press_slider(value)}
      on.step={on.step(value)}
      on.release={show.release_slider(value)}
    />
  </label>
}
