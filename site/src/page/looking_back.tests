import test_tabs { BrowserTab, css, wait }
import ../visitor {
  answer_at, clock_of, gathered, headline, is_dark, is_ridden, ledger_of, let_gpu_draw,
  look_back_to, on_moons, open_show, pick_up, pixel_of_moon, point_at, press_on, rings, run_for,
  selected, sight_of, speed_of, stops_of, strip_color,
}

with test_tabs

test "the clock goes with the ice, from 0:00 for each disk" {
  set_time_limit(8m)
  tab = open_show()
  tab.click("Smooth disk")
  for (button, time, reading) in [
    ("1×", 950ms, "0:00"),
    ("1×", 50ms, "0:01"),
    ("Pause", 2s, "0:01"),
    ("4×", 500ms, "0:03"),
    ("16×", 250ms, "0:07"),
  ] {
    tab.click(button)
    wait(time)
    expect clock_of(tab) == reading
  }

  // A hidden tab moves the ice by just one frame.
  tab.click("1×")
  tab.hide()
  wait(5s)
  tab.show()
  wait(100ms)
  expect clock_of(tab) == "0:07"
  tab.click("A giant")
  expect clock_of(tab) == "0:00"
}

test "a run has the same stops at any speed, and a touch is answered for the one that's shown" {
  set_time_limit(32m)
  (speed, time) = each(("4×", 25s), ("16×", 6250ms))
  tab = open_show()
  tab.click("Herd a band")
  tab.click(speed)
  wait(time)
  expect clock_of(tab) == "1:40" and tab.value("Look back") == "7"
  expect stops_of(tab) == ["0:00", "0:15", "0:30", "0:45", "1:00", "1:15", "1:30", "Now"]
  expect tab.is_disabled("Undo")

  // Both gaps darken steadily, from 0:00 at the bottom of the strip to about 1:00.
  look_back_to(tab, "0:30")
  let_gpu_draw(tab)
  for km in [119_000, 149_000] {
    blues = [0.995, 0.9, 0.8, 0.6].map(down => strip_color(tab, km, down).b)
    for at in 1..4 { expect blues[at] < blues[at - 1] - 10 }
    expect blues[0] > 170 and is_dark(strip_color(tab, km, 0.38))
  }

  (strip, line) = (tab.bounding_box(css("#record")), tab.bounding_box(css(".moment-mark")))
  expect line.y.is_near(strip.y + strip.height * (1.0 - 0.64 * 0.3), 2.5)
  expect answer_at(tab, 119_000)
    .starts_with("Probably Prometheus. Prometheus orbits inside the gap from")
  expect tab.is_enabled("Next gap") and tab.is_visible("This is the past, at 0:30.")

  look_back_to(tab, "0:00")
  expect headline(tab) == "No gap here." and tab.is_disabled("Next gap")
  expect ledger_of(tab) == [100_000, 0, 0, 0, 100_000]
  expect selected(tab) == "Prometheus, 0.007% of the planet, 119,000 km"
  expect gathered(tab) == "0 chunks"
  let_gpu_draw(tab)
  expect not is_dark(strip_color(tab, 119_000, 0.25))
}

test "looking back changes neither a moment nor the present" {
  set_time_limit(32m)
  tab = open_show()
  tab.click("A giant")
  run_for(tab, 40s)
  expect answer_at(tab, 156_000).starts_with("Probably Tethys.")
  left = sight_of(tab)

  look_back_to(tab, "0:15")
  on_moons_earlier = on_moons(tab)
  look_back_to(tab, "0:30")
  first_visit = sight_of(tab)
  expect on_moons(tab) > on_moons_earlier > 0 and first_visit.2 != left.2
  expect headline(tab) == "Probably Tethys."
  expect tab.is_visible(css(".runs-off"))

  for control in ["Small moon", "Pause", "1×", "4×", "16×", "Mass", "Orbit", "Shatter", "Undo"] {
    expect tab.is_disabled(control)
  }

  // Nor can a moon be dragged, from the tray or from its orbit.
  tag = tab.bounding_box(css(".name-tag"))
  for (target, at) in [(css(".tray"), (30.0, 30.0)), (rings, pixel_of_moon(tab, "Tethys"))] {
    press_on(tab, :mouse, target, at)
    point_at(tab, 0.0, 2.0)
    expect tab.bounding_boxes(css(".name-tag")) == [tag]
    tab.pointer_up()
  }

  expect stops_of(tab) == ["0:00", "0:15", "0:30", "Now"]
  look_back_to(tab, "0:00")
  wait(3s)
  look_back_to(tab, "0:30")
  expect sight_of(tab) == first_visit
  tab.click("Back to now")
  expect sight_of(tab) == left and speed_of(tab) == "Pause" and clock_of(tab) == "0:40"
  expect tab.count(css(".moment-mark")) == 0 and not tab.has_text(css("main"), "the past")
}

test "she comes back at the speed that she left, by the button or the slider's end" {
  set_time_limit(8m)
  tab = open_show()
  tab.click("A giant")
  wait(1s)
  for (control, key, reading) in [("Back to now", "enter", "0:02"), ("Look back", "end", "0:03")] {
    tab.press_in("Look back", "left")
    wait(2s)
    expect clock_of(tab) == "0:00"
    tab.press_in(control, key)
    wait(1s)
    expect clock_of(tab) == reading and speed_of(tab) == "1×" and tab.is_focused("Look back")
  }
}

test "looking back ends a drag, and a ride waits for its moon" {
  set_time_limit(8m)
  tab = open_show()
  for button in ["Pause", "Small moon", "Ride along"] { tab.click(button) }
  pick_up(tab, "Large moon")
  point_at(tab, 0.0, 2.0)
  expect tab.texts(css(".name-tag")) == ["Pan", "Daphnis"]
  tab.press_in("Look back", "home")
  expect tab.count(css(".name-tag, .editor")) == 0
  tab.press("end")
  point_at(tab, 0.0, 2.5)
  tab.pointer_up()
  expect tab.texts(css(".name-tag")) == ["Pan"]
  expect is_ridden(tab)
}

test "she can select, ride and zoom in the past, where a ridden moon is held still" {
  set_time_limit(8m)
  tab = open_show()
  tab.click("Herd a band")
  wait(200ms)
  look_back_to(tab, "0:00")
  for button in ["Pandora", "Ride along"] { tab.click(button) }
  wait(2s)
  tag = tab.bounding_box(css(".name-tag", text: "Pandora"))
  expect (tag.x + tag.width / 2.0).is_near(tab.bounding_box(rings).width / 2.0, 1.0)
  tab.press_in(rings, "+")
  expect tab.bounding_box(css(".name-tag", text: "Pandora")).y < tag.y - 5.0
}

test "on a phone, the rings stay in sight and the slider stays put while she slides" {
  set_time_limit(8m)
  tab = open_show(320, 568)
  for button in ["A family", "Pause"] { tab.click(button) }
  tab.scroll_by(css("header"), 0.0, -2000.0)
  slider = tab.bounding_box("Look back")
  tab.finger_down("Look back", slider.width - 8.0, slider.height / 2.0)
  tab.finger_move("Look back", 4.0, slider.height / 2.0)
  expect tab.is_visible("This is the past, at 0:00.") and tab.bounding_box("Look back") == slider
  tab.finger_up()

  (picture, past) = (tab.bounding_box(rings), tab.bounding_box(css(".past")))
  expect 0.0 <= picture.y and picture.y + picture.height <= slider.y and slider.width > 150.0
  expect slider.y + slider.height <= past.y and past.y + past.height <= 568.0
  expect not tab.overflows_horizontally(css("html, .look-back, .past, button"))
}
