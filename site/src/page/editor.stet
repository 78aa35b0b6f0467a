// The list of moons, and the controls for the one that's selected.
import ../rules/moon { Mass, Moon, Orbit, farthest_orbit_km, nearest_orbit_km }
import ../rules/names { MoonName }
import ./show
import ./survey
import ./viewpoint

// Each stop on the slider is about half as heavy again as the last.
const masses: [Mass; _] = [
  1, 2, 3, 5, 8, 12, 20, 30, 40, 70, 100, 150, 200, 300, 500, 700, 1000, 1500, 2000, 3000, 5000,
  7000, 10_000,
]

pub view Editor() {
  if show.moons.is_empty() { return }
  <section class="editor">
    <h2>"Moons"</h2>
    <div class="moon-list">
      for moon in show.moons {
        <button
          class="small"
          aria-pressed={moon.name == show.selected?.name}
          on.click={show.select(moon.name)}
        >
          <Dot name={moon.name}/>
          {moon.name.title}
        </button>
      }
    </div>
    if show.selected is some(moon) { <Settings moon={moon} key={moon.name}/> }
  </section>
}

pub view Dot(name: MoonName) {
  (red, green, blue) = (name.color >> 16, (name.color >> 8) & 255, name.color & 255)

  <i class="dot" style.color="rgb({red} {green} {blue})"></i>
}

// A millionth is 0.0001%, so four decimals are always enough.
fn as_percentage(mass: Mass) -> Text {
  var digits = "{mass / 10_000}.{(mass % 10_000).zero_pad(4)}"
  while digits.ends_with("0") { digits.truncate(digits.size - 1) }
  "{digits.strip_suffix(".") else digits}%"
}

view Settings(moon: Moon) {
  gathered = survey.census?.on_moon(moon.name).with_noun("chunk", "chunks") else "…"
  mass = "{as_percentage(moon.mass)} of the planet"
  orbit = "{moon.orbit.with_commas()} km"

  <label>
    <span>"Mass" <b>{mass}</b></span>
    <input
      type="range"
      aria-label="Mass"
      aria-valuetext={mass}
      disabled={show.is_looking_back}
      min="0"
      max={masses.size - 1}
      value={masses.count(stop => stop < moon.mass)}
      on.input={if masses.get(value) is some(chosen) { show.put(Moon { ..moon, mass: chosen }) }}
    />
  </label>
  <label>
    <span>"Orbit" <b>{orbit}</b></span>
    <input
      type="range"
      aria-label="Orbit"
      aria-valuetext={orbit}
      disabled={show.is_looking_back}
      min={nearest_orbit_km}
      max={farthest_orbit_km}
      step="100"
      value={Int(moon.orbit)}
      on.input={if Orbit.of(value) is some(chosen) { show.put(Moon { ..moon, orbit: chosen }) }}
    />
  </label>
  <p>"Has gathered" <b>{gathered}</b></p>
  <div class="actions">
    is_ridden = viewpoint.ridden?.name == moon.name
    <button
      class="small"
      aria-pressed={is_ridden}
      on.click={if is_ridden { viewpoint.stop_riding() } else { viewpoint.ride_with(moon) }}
    >
      "Ride along"
    </button>
    <button class="small" disabled={show.is_looking_back} on.click={show.shatter(moon.name)}>
      "Shatter"
    </button>
  </div>
}
