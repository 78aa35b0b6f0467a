import test_tabs { BoundingBox, BrowserTab, css, wait }
import ../visitor {
  Pixel, color_at, drag_on, every_moon, go_to, headline, is_dark, is_golden, is_icy, let_go,
  let_gpu_draw, on_moons, open_show, pick_up, pixel_of, pixel_of_new_pan, point_at, press_on, rings,
  selected, strip_pixel, tap_on,
}

with test_tabs

test "a moon is dragged from the tray into orbit, and then to another" {
  set_time_limit(8m)
  tab = open_show()
  tab.click("Pause")
  pick_up(tab, "Large moon")
  point_at(tab, 0.0, -3.4)
  let_gpu_draw(tab)

  // Pan is golden, and so is the circle that shows where it would go.
  expect is_golden(color_at(tab, -0.05, -3.44)) and is_golden(color_at(tab, -3.4, 0.0))
  tab.pointer_up()
  expect tab.texts(css(".name-tag")) == ["Pan"]

  tab.pointer_down()
  point_at(tab, -2.0, 1.0)
  tab.pointer_up()
  let_gpu_draw(tab)
  expect tab.texts(css(".name-tag")) == ["Pan"]
  expect is_golden(color_at(tab, -2.05, 0.96)) and is_icy(color_at(tab, -2.0, -1.0))
  expect is_dark(color_at(tab, -0.05, -3.44)) and is_dark(color_at(tab, -3.4, 0.0))
}

test "a moon that's let go outside the picture isn't added" {
  set_time_limit(8m)
  tab = open_show()
  pick_up(tab, "Small moon")
  point_at(tab, 2.0, 0.0)
  tab.point_at(css(".ledger"), 10.0, 10.0)
  tab.pointer_up()
  expect tab.count(css(".name-tag")) == 0

  // A key or a tap adds one without dragging, until there are eight.
  tab.press_in("Small moon", "enter")
  for _ in 0..7 { tab.click("Medium moon") }
  wait(100ms)
  expect tab.count(css(".name-tag")) == 8
  expect tab.is_disabled("Large moon") and tab.is_visible("All eight moons are in orbit")
}

test "a moon that's let go too near or too far gets the nearest or the farthest orbit" {
  set_time_limit(8m)
  tab = open_show()
  tab.click("Pause")
  for (x, y) in [(0.0, 0.0), (3.5, 3.0)] {
    pick_up(tab, "Small moon")
    point_at(tab, x, y)
    tab.pointer_up()
  }

  expect every_moon(tab)
    == ["Pan, 0.002% of the planet, 72,000 km", "Daphnis, 0.002% of the planet, 220,000 km"]
}

test "a second visitor's finger or key doesn't disturb a drag" {
  set_time_limit(8m)
  tab = open_show()
  pick_up(tab, "Large moon")
  point_at(tab, 0.0, 2.0)
  press_on(tab, :finger, "Small moon", (20.0, 20.0))
  go_to(tab, :finger, rings, (20.0, 300.0))
  let_go(tab, :finger)
  tab.press_in("Small moon", "enter")
  expect tab.count(css(".editor")) == 0

  tab.pointer_up()
  expect tab.texts(css(".name-tag")) == ["Pan"]
  expect selected(tab).starts_with("Pan, 0.15% of the planet,")
  expect tab.value("Orbit").to_int() is some(km) and (km - 120_000).abs() <= 900
}

test "a carried moon shows where the ice would keep time with it" {
  set_time_limit(8m)
  tab = open_show()
  pick_up(tab, "Small moon")
  point_at(tab, 0.0, 2.1)
  let_gpu_draw(tab)
  expect tab.texts(css(".ratio-mark")) == ["2:1", "1:2", "3:2", "2:3"]

  // The 1:2 orbit is 3.33 radii or 200,000 km out. Its circle is dashed.
  mark = tab.bounding_box(css(".ratio-mark", text: "1:2"))
  expect mark.x.is_near(strip_pixel(tab, 200_000, 0.0).0, 3.0)
  circle = List.filled_by(16, k => color_at(tab, F64(k).cos() * 3.333, F64(k).sin() * 3.333))
  expect 3 <= circle.count(is_golden) <= 12
}

// Pan is added, and then carried to 3.4 radii.
fn open_carrying_pan() -> BrowserTab {
  tab = open_show()
  tab.click("Pause")
  tab.click("Small moon")
  press_on(tab, :mouse, rings, pixel_of_new_pan(tab))
  point_at(tab, 0.0, -3.4)
  expect tab.texts(css(".ratio-mark")) == ["2:1", "3:2"]
  tab
}

test "a moon that's shattered while it's carried stays gone" {
  set_time_limit(8m)
  tab = open_carrying_pan()
  tab.press_in("Shatter", "enter")
  point_at(tab, 0.0, -3.0)
  tab.pointer_up()
  expect tab.count(css(".name-tag")) == 0 and tab.count(css(".editor")) == 0

  // The next moon of its name isn't left lifted.
  tab.click("Large moon")
  tab.click("1×")
  wait(400ms)
  expect tab.texts(css(".name-tag")) == ["Pan"] and on_moons(tab) > 0
}

test "a carried moon doesn't replace its namesake in a new experiment" {
  set_time_limit(8m)
  tab = open_carrying_pan()
  tab.press_in("Clear a gap", "enter")
  point_at(tab, 0.0, -3.0)
  tab.pointer_up()
  expect selected(tab) == "Pan, 0.004% of the planet, 133,500 km"
}

test "a lost GPU calls off a drag, though one from the tray only once the ice is back" {
  set_time_limit(8m)
  is_from_tray = each(false, true)
  tab = open_carrying_pan()
  if is_from_tray {
    tab.point_at(css(".ledger"), 10.0, 10.0)
    tab.pointer_up()
    pick_up(tab, "Small moon")
    point_at(tab, 0.0, 2.0)
  }

  tab.lose_gpu(1s)
  wait(500ms)
  expect tab.texts(css(".name-tag")).join("") == if is_from_tray { "Daphnis" } else { "" }
  wait(2s)
  point_at(tab, 0.0, -3.0)
  tab.pointer_up()
  expect every_moon(tab) == ["Pan, 0.002% of the planet, 132,000 km"]
}

test "a carried moon keeps a mass that's set on the way" {
  set_time_limit(8m)
  tab = open_carrying_pan()
  tab.type("Mass", "22")
  tab.pointer_up()
  expect selected(tab).starts_with("Pan, 1% of the planet,")
  expect tab.value("Orbit").to_int() is some(km) and (km - 204_000).abs() <= 900
}

test "a moon that's held still during a ride stays in the hand" {
  set_time_limit(8m)
  tab = open_show()
  tab.click("Small moon")
  tab.click("Ride along")
  pick_up(tab, "Small moon")
  tab.point_at(rings, 300.0, 300.0)
  wait(500ms)
  tag = tab.bounding_box(css(".name-tag", text: "Daphnis"))
  expect (tag.x + tag.width / 2.0).is_near(300.0, 1.0) and 300.0 < tag.y < 330.0
}

// What a second hand can do in the middle of a drag.
type Meddling = ride | run | zoom | pan | show_everything | set_mass

fn meddle(tab: BrowserTab, meddling: Meddling) {
  match meddling {
    :ride => tab.press_in("Ride along", "enter")
    :run => tab.press_in("1×", "enter")
    :zoom => tab.scroll_by(rings, 0.0, -100.0)
    :pan => drag_on(tab, :finger, rings, (600.0, 100.0), (580.0, 110.0))
    :show_everything => tab.press_in("Show everything", "enter")
    :set_mass => tab.type("Mass", "22")
  }
}

test "whatever else happens, a carried moon is under the pointer, and lands as it's shown" {
  set_time_limit(8m)
  steps: List<Meddling> =
    each([:set_mass, :pan, :zoom], [:zoom, :pan, :show_everything], [:ride, :run, :show_everything])

  tab = open_carrying_pan()
  (x, y) = pixel_of(tab, 0.0, -2.2)
  tab.point_at(rings, x, y)
  for step in steps {
    meddle(tab, step)
    wait(200ms)
    tag = tab.bounding_box(css(".name-tag"))
    expect (tag.x + tag.width / 2.0).is_near(x, 1.0) and y < tag.y < y + 30.0
  }

  shown = tab.bounding_box(css(".name-tag"))
  tab.pointer_up()
  expect tab.bounding_box(css(".name-tag")) == shown
}

test "a touch is answered where a carried moon used to be" {
  set_time_limit(8m)
  tab = open_carrying_pan()
  tap_on(tab, :finger, rings, pixel_of_new_pan(tab))
  expect headline(tab) == "No gap here."
}

// What a second visitor is told when she touches this place, and what she sees after dragging it.
fn touch_and_drag(tab: BrowserTab, at: Pixel) -> (Text, List<BoundingBox>) {
  tap_on(tab, :finger, rings, at)
  drag_on(tab, :finger, rings, at, (at.0 + 30.0, at.1))
  (headline(tab), tab.bounding_boxes(css(".name-tag, .record > div")))
}

test "a moon that's lifted from an orbit leaves no more behind than one from the tray" {
  set_time_limit(8m)
  orbit = each(90_000, 210_000)
  answers = [true, false].map(is_from_tray => {
    tab = open_show()
    tab.click("Pause")
    radii = F64(orbit) / 60_000.0
    at = pixel_of(tab, radii * (3.5).cos(), radii * (3.5).sin())
    if is_from_tray {
      pick_up(tab, "Small moon")
    } else {
      tab.click("Small moon")
      tab.type("Orbit", "{orbit}")
      press_on(tab, :mouse, rings, at)
    }

    point_at(tab, 0.0, 2.5)
    answer = touch_and_drag(tab, at)
    tab.close()
    answer
  })

  expect answers[0].1 == answers[1].1
  expect answers[0].0 == "No gap here." and answers[1].0 == "No gap here."
}
