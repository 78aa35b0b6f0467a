import test_tabs { BrowserTab, css, open_tab, wait }
import ./visitor {
  clock_of, color_at, headline, is_dark, is_golden, is_icy, let_gpu_draw, open_show, pixel_of,
  rings, select, selected, tap_on,
}

with test_tabs

test "the first screen has a planet in a disk of ice, lit from the top left" {
  set_time_limit(8m)
  tab = open_show()
  let_gpu_draw(tab)
  expect is_golden(color_at(tab, -0.6, -0.3))
  expect color_at(tab, 0.6, 0.4).r < 70

  expect is_dark(color_at(tab, 0.0, 1.25)) and is_dark(color_at(tab, -3.2, 0.0))
  for radius in [1.5, 2.0, 2.5, 2.9] {
    expect is_icy(color_at(tab, -radius, 0.0)) and is_icy(color_at(tab, 0.0, -radius))
  }

  // The planet's shadow falls across the far side.
  expect color_at(tab, 1.5, 1.0).b < color_at(tab, -1.5, -1.0).b - 50
}

test "the first experiment in README.md runs as it's told" {
  set_time_limit(32m)
  tab = open_show()
  for button in ["Clear a gap", "4×"] { tab.click(button) }
  wait(15s)
  tab.click("Pause")
  expect clock_of(tab) == "1:00" and selected(tab) == "Pan, 0.004% of the planet, 133,500 km"

  tap_on(tab, :mouse, rings, pixel_of(tab, 0.0, 133_500.0 / 60_000.0))
  expect tab.texts(css(".verdict"))[0].starts_with("Probably Pan. Pan orbits inside the gap from")
  tab.click("Shatter")
  expect headline(tab) == "Unexplained."
}

test "a browser without WebGPU is told so" {
  tab = open_tab("/")
  expect tab.is_visible("This page needs a browser that has WebGPU.")
}

test "the rings and their moon come back after the GPU is lost while time runs" {
  set_time_limit(8m)
  tab = open_show()
  tab.click("Small moon")
  tab.lose_gpu(1s)
  wait(2500ms)
  let_gpu_draw(tab)
  expect is_icy(color_at(tab, -2.0, 0.0)) and tab.texts(css(".name-tag")) == ["Pan"]
}

test "the page fits a phone, with the tray in reach of the rings" {
  set_time_limit(8m)
  tab = open_show(390, 844)
  tab.click("Pause")
  tab.click("A family")
  expect not tab.overflows_horizontally(css("html"))
  (picture, moons) = (tab.bounding_box(rings), tab.bounding_box(css(".tray")))
  expect picture.height > 350.0 and moons.y + moons.height - picture.y < 750.0
}

// The speed, the selected moon, and each moon's name, place, mass and orbit.
fn arrangement(tab: BrowserTab) -> List<Text> {
  var seen = tab.texts(css("aside [aria-pressed=true]"))
  selected = tab.texts(css(".moon-list [aria-pressed=true]"))
  for name in tab.texts(css(".name-tag")) + selected {
    select(tab, name)
    tag = tab.bounding_box(css(".name-tag", text: name))
    seen.push("{name} at {tag.x}, {tag.y}: {tab.value("Mass")}, {tab.value("Orbit")}")
  }

  seen
}

test "all that the visitor arranged outlasts the GPU, however long and often it's lost" {
  set_time_limit(8m)
  buttons: List<Text> = each(
    ["Pause", "Large moon", "Small moon", "Medium moon"],
    ["A family", "Pause", "Shatter", "Mimas"],
  )

  tab = open_show()
  for button in buttons { tab.click(button) }
  tab.type("Mass", "3")
  tab.type("Orbit", "191300")
  before = arrangement(tab)
  for missing_for in [1s, 7s] {
    tab.lose_gpu(missing_for)
    wait(missing_for + 1500ms)
    expect arrangement(tab) == before
  }
}
