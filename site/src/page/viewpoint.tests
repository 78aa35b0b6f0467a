import test_tabs { BrowserTab, css, wait }
import ../visitor {
  breadth, color_at, drag_on, is_dark, is_golden, is_icy, is_ridden, let_gpu_draw, name_tags,
  open_at_the_start, open_show, pixel_of, pixel_of_new_pan, point_at, rings, selected,
}

with test_tabs

test "dragging the sky pans the view, and a button brings it back" {
  set_time_limit(8m)
  tab = open_show()
  drag_on(tab, :mouse, rings, pixel_of(tab, -2.0, 0.0), pixel_of(tab, 0.0, 0.0))
  let_gpu_draw(tab)
  expect is_golden(color_at(tab, 1.4, -0.3)) and is_dark(color_at(tab, -2.0, 0.0))
  expect tab.texts(css(".verdict")) == ["There are no gaps yet."]

  tab.click("Show everything")
  wait(1s)
  let_gpu_draw(tab)
  expect is_icy(color_at(tab, -2.0, 0.0)) and not tab.is_visible("Show everything")
}

test "a moon that's ridden holds still, and can be picked up where it's seen" {
  set_time_limit(8m)
  tab = open_show()
  tab.click("A giant")
  tab.click("Ride along")
  wait(4s)
  let_gpu_draw(tab)
  box = tab.bounding_box(rings)
  (x, y) = (box.width * 0.5, box.height * 0.35)
  pink = tab.color_at(rings, x - 12.0, y - 8.0)
  expect pink.r > 170 and pink.b > 170 and pink.g < pink.r - 30
  tag = tab.bounding_box(css(".name-tag"))
  expect (tag.x + tag.width / 2.0).is_near(x, 1.0) and y < tag.y < y + 50.0

  // Half a planet's radius is 30,000 km.
  drag_on(tab, :mouse, rings, (x, y), (x, y + 0.5 * 2.6 * box.height / 7.4))
  expect tab.value("Orbit").to_int() is some(km) and (km - 126_000).abs() <= 400

  // A new moon that takes a shattered one's name isn't ridden.
  tab.click("Small moon")
  tab.click("Ride along")
  tab.click("Shatter")
  tab.click("Small moon")
  expect tab.attribute("Ride along", "aria-pressed") == "false"
}

test "the ice turns with the view, as the moons do" {
  set_time_limit(8m)
  tab = open_show()
  tab.click("A giant")
  tab.click("Ride along")
  wait(4s)
  tab.click("Pause")
  tab.type("Orbit", "216000")
  tab.click("Shatter")
  wait(2s)
  let_gpu_draw(tab)
  spilled = color_at(tab, 0.0, -3.6)
  expect spilled.r > 200 and spilled.b > spilled.g
}

test "the wheel zooms in on what's under the pointer" {
  set_time_limit(8m)
  tab = open_show()
  point_at(tab, 0.0, 0.0)
  for _ in 0..30 { tab.scroll_by(rings, 0.0, -100.0) }
  let_gpu_draw(tab)
  expect is_golden(color_at(tab, -3.0, -1.0)) and tab.is_visible("Show everything")
}

test "a pinch zooms as far as the fingers spread, and isn't a touch on the rings" {
  set_time_limit(8m)
  tab = open_show()
  tab.click("Pause")
  tab.click("Small moon")
  (x, y) = pixel_of(tab, 0.0, 0.0)
  tab.finger_down(rings, x, y - 80.0)
  tab.finger_down(rings, x, y + 80.0, finger: 2)
  tab.finger_move(rings, x, y - 120.0)
  tab.finger_move(rings, x, y + 120.0, finger: 2)
  tab.finger_up()
  tab.finger_up(finger: 2)
  wait(100ms)

  // Pan is half as far again from the planet.
  tag = tab.bounding_box(css(".name-tag"))
  expect (tag.x + tag.width / 2.0).is_near(x + 1.5 * (pixel_of_new_pan(tab).0 - x), 1.0)
  expect tab.texts(css(".verdict")) == ["There are no gaps yet."]
}

// The name tag of the first moon, from (0, 0) at the picture's top left to (1, 1).
fn place_of_tag(tab: BrowserTab) -> (F64, F64) {
  (box, (x, y)) = (tab.bounding_box(rings), name_tags(tab)[0])
  (x / box.width, y / box.height)
}

test "a ridden moon is held above the middle, whatever its orbit and the window become" {
  set_time_limit(8m)
  tab = open_show()
  for button in ["Pause", "Small moon", "Ride along"] { tab.click(button) }
  for (width, height) in [(390, 844), (1600, 900), (700, 400)] {
    tab.resize(width, height)
    for orbit in [tab.value("Orbit"), "72000", "220000"] {
      tab.type("Orbit", orbit)
      wait(1s)
      (across, down) = place_of_tag(tab)
      expect across.is_near(0.5, 0.01) and 0.35 < down < 0.41
    }
  }
}

test "a ride goes on into an experiment that has a moon of its name, and otherwise ends" {
  set_time_limit(8m)
  tab = open_show()
  for button in ["Clear a gap", "Ride along", "A family", "Pause"] { tab.click(button) }
  wait(1500ms)
  (across, down) = place_of_tag(tab)
  expect selected(tab) == "Pan, 0.0003% of the planet, 95,000 km" and is_ridden(tab)
  expect across.is_near(0.5, 0.01) and 0.35 < down < 0.41 and tab.is_visible("Show everything")

  tab.click("A giant")
  expect not is_ridden(tab) and not tab.is_visible("Show everything")
  tab.click("Clear a gap")
  expect selected(tab).starts_with("Pan,") and not is_ridden(tab)
}

test "the picture zooms in to six times its first size, and out to half" {
  set_time_limit(8m)
  tab = open_at_the_start("A family")
  first = breadth(tab)
  for (key, zoom) in [("+", 6.0), ("-", 0.5)] {
    for _ in 0..30 { tab.press_in(rings, key) }
    expect breadth(tab).is_near(zoom * first, 0.5)
  }
}

test "what's been zoomed in on stays in the middle, whatever the window becomes" {
  set_time_limit(8m)
  tab = open_show()
  for button in ["Pause", "Small moon"] { tab.click(button) }

  // This drag of the planet brings Pan to the middle.
  ((x, y), pan) = (pixel_of(tab, 0.0, 0.0), pixel_of_new_pan(tab))
  drag_on(tab, :mouse, rings, (x, y), (2.0 * x - pan.0, 2.0 * y - pan.1))
  point_at(tab, 0.0, 0.0)
  for _ in 0..3 { tab.scroll_by(rings, 0.0, -100.0) }
  for (width, height) in [(1000, 700), (390, 844), (1600, 900), (700, 400)] {
    tab.resize(width, height)
    wait(100ms)
    (across, down) = place_of_tag(tab)
    expect across.is_near(0.5, 0.01) and 0.5 < down < 0.56
  }
}
