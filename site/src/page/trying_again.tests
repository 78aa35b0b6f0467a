import test_tabs { BrowserTab, css, wait }
import ../visitor {
  answer_at, clock_of, is_dark, ledger_of, let_gpu_draw, look_back_to, mass_stop, on_moons,
  open_show, pick_up, pixel_of_moon, point_at, press_on, rings, run_for, select, selected, sight_of,
  speed_of, stops_of, strip_color,
}

with test_tabs

// From 0 at the foot of the graph to 1 at its top. The starting density is at 0.417.
fn dashed_height_at(tab: BrowserTab, km: Int) -> F64 {
  points = tab.attribute(css(".abandoned polyline"), "points") else ""
  down = points.words().list()[(km - 60_000) / 500].cut(',').1 else ""
  1.0 - (down.to_float() else panic("not a point"))
}

test "a second try without Pandora opens the gap that she was blamed for" {
  set_time_limit(32m)
  tab = open_show()
  tab.click("Herd a band")
  run_for(tab, 100s)
  blame = answer_at(tab, 104_750)
  expect blame.starts_with("Probably Pandora.")
  expect blame.ends_with("five times while Pandora goes round three times.")
  expect tab.count(css(".abandoned")) == 0

  look_back_to(tab, "0:00")
  for button in ["Go on from here", "Pandora", "Shatter"] { tab.click(button) }
  wait(1s)
  expect speed_of(tab) == "Pause" and clock_of(tab) == "0:00"
  expect tab.texts(css(".abandoned span")) == ["1:40"]
  expect dashed_height_at(tab, 149_000) < 0.1 and dashed_height_at(tab, 133_000) > 0.7
  expect answer_at(tab, 149_000).starts_with("No gap here.") and tab.is_disabled("Next gap")
  let_gpu_draw(tab)
  expect [0.25, 0.38, 0.7, 0.99].all(down => not is_dark(strip_color(tab, 149_000, down)))

  run_for(tab, 100s)
  expect clock_of(tab) == "1:40" and answer_at(tab, 104_750).starts_with("Unexplained.")
  expect dashed_height_at(tab, 149_000) < 0.1

  // The next return replaces the dashed line.
  run_for(tab, 1s)
  look_back_to(tab, "0:15")
  tab.press_in("Go on from here", "enter")
  expect tab.texts(css(".abandoned span")) == ["1:41"] and dashed_height_at(tab, 149_000) > 0.3
  expect tab.is_focused("Look back")
}

// She has gone back once, set Janus's mass, and now looks back at 0:30, having left at 4×.
fn open_looking_back() -> BrowserTab {
  tab = open_show()
  tab.click("Keep time")
  run_for(tab, 1s)
  look_back_to(tab, "0:00")
  tab.click("Go on from here")
  run_for(tab, 31s)
  tab.type("Mass", "22")
  for button in ["Small moon", "4×"] { tab.click(button) }
  look_back_to(tab, "0:30")
  expect tab.texts(css(".name-tag")) == ["Janus"] and tab.count(css(".abandoned")) == 1
  tab
}

fn expect_no_past(tab: BrowserTab) {
  expect clock_of(tab) == "0:00" and tab.count(css(".abandoned, .moment-mark, .past button")) == 0
  expect stops_of(tab) == ["0:00", "Now"] and tab.is_disabled("Undo")
}

test "starting over while she looks back forgets every moment" {
  set_time_limit(16m)
  tab = open_looking_back()
  tab.click("Clear a gap")
  expect_no_past(tab)
  expect ledger_of(tab) == [100_000, 0, 0, 0, 100_000]
  wait(1s)
  expect clock_of(tab) == "0:01" and tab.texts(css(".name-tag")) == ["Pan"]
}

test "losing the GPU in the past forgets every moment, but not the present's moons and speed" {
  set_time_limit(16m)
  tab = open_looking_back()
  tab.lose_gpu(1s)
  wait(2100ms)
  expect_no_past(tab)
  expect tab.texts(css(".name-tag")) == ["Janus", "Pan"] and speed_of(tab) == "4×"
  select(tab, "Janus")
  expect selected(tab) == "Janus, 1% of the planet, 75,000 km"
  wait(250ms)
  expect clock_of(tab) == "0:01"
}

test "undoing a shattering brings the moon back in its place, with just the ice that it had" {
  set_time_limit(32m)
  tab = open_show()
  tab.click("A giant")
  run_for(tab, 20s)
  expect answer_at(tab, 110_000) != "" and on_moons(tab) > 0
  before = sight_of(tab)
  past = List.filled_by(8, k => strip_color(tab, 86_000 + 12_000 * k, 0.45))

  tab.click("Shatter")
  expect on_moons(tab) == 0
  run_for(tab, 30s)
  expect stops_of(tab)
    == ["0:00", "0:15", "0:20, before Tethys was shattered", "0:30", "0:45", "Now"]
  look_back_to(tab, "0:20")
  expect tab.texts(css(".past p")) == ["This is the past, at 0:20. Next, Tethys was shattered."]
  expect tab.is_disabled("Undo") and not tab.has_text(css("header"), "Tethys is gone")
  expect sight_of(tab) == before

  for button in ["Back to now", "1×"] { tab.click(button) }
  tab.press_in("Undo", "enter")
  expect tab.is_focused("Look back") and tab.value("Look back") == "2"
  expect tab.texts(css("header p"))[0].starts_with("You went back to 0:20.")
  wait(1s)
  expect speed_of(tab) == "Pause" and clock_of(tab) == "0:20" and sight_of(tab) == before
  expect stops_of(tab) == ["0:00", "0:15", "Now"] and tab.is_disabled("Undo")
  expect tab.texts(css(".times span")) == ["0:20", "0:10", "0:00"]
  expect List.filled_by(8, k => strip_color(tab, 86_000 + 12_000 * k, 0.45)) == past
  expect tab.texts(css(".abandoned span")) == ["0:50"]
}

fn settings(tab: BrowserTab) -> List<Text> {
  if tab.count(css(".editor")) == 0 { [] } else { [tab.value("Mass"), tab.value("Orbit")] }
}

// Drags the mass slider up by this many stops, resting on each, and lets go away from the slider.
fn drag_mass_slowly(tab: BrowserTab, stops: Int) {
  first = tab.value("Mass").to_int() else panic("there's no mass")
  for stop in 0..=stops {
    (x, y) = mass_stop(tab, first + stop)
    tab.point_at("Mass", x, if stop < stops { y } else { -60.0 })
    if stop == 0 { tab.pointer_down() }
    wait(1100ms)
  }

  tab.pointer_up()
}

test "a slider's drag is one change, as are its quick steps, and a drag that's called off is none" {
  set_time_limit(8m)
  tab = open_show()
  for button in ["Pause", "Small moon"] { tab.click(button) }
  drag_mass_slowly(tab, 5)
  wait(2s)
  for _ in 0..10 {
    tab.press_in("Orbit", "right")
    wait(90ms)
  }

  tag = tab.bounding_box(css(".name-tag"))
  press_on(tab, :mouse, rings, pixel_of_moon(tab, "Pan"))
  point_at(tab, 0.0, 3.0)
  expect tab.bounding_box(css(".name-tag")) != tag
  tab.point_at(css(".ledger"), 10.0, 10.0)
  tab.pointer_up()

  expect settings(tab) == ["11", "133000"]
  expect stops_of(tab) == [
    "0:00", "0:00, before Pan was added", "0:00, before Pan had its mass set",
    "0:00, before Pan was moved", "Now",
  ]

  restored: List<List<Text>> = [["11", "132000"], ["6", "132000"], []]
  for expected in restored {
    tab.click("Undo")
    expect settings(tab) == expected
  }

  expect tab.is_disabled("Undo")
}

test "of nine changes, the latest eight can be undone" {
  set_time_limit(8m)
  tab = open_show()
  for button in ["Pause", "Small moon"] { tab.click(button) }
  drag_mass_slowly(tab, 1)
  for _ in 0..7 {
    wait(1s)
    tab.press_in("Mass", "right")
  }

  for stop in reverse 6..14 {
    tab.click("Undo")
    expect settings(tab) == ["{stop}", "132000"]
  }

  expect tab.is_disabled("Undo")
}

test "a second hand's undo ends a drag, and a moon's drag is undone in one go" {
  set_time_limit(8m)
  tab = open_show()
  for button in ["Pause", "Small moon", "Medium moon"] { tab.click(button) }
  pick_up(tab, "Large moon")
  point_at(tab, 0.0, 2.0)
  tab.press_in("Undo", "enter")
  point_at(tab, 0.0, 2.5)
  tab.pointer_up()
  expect tab.texts(css(".name-tag")) == ["Pan"]

  tag = tab.bounding_box(css(".name-tag"))
  press_on(tab, :mouse, rings, pixel_of_moon(tab, "Pan"))
  point_at(tab, 0.0, 3.0)
  tab.press_in("1×", "enter")
  wait(1s)
  point_at(tab, 0.0, 1.5)
  tab.pointer_up()
  expect settings(tab) != ["6", "132000"] and clock_of(tab) == "0:01"
  tab.click("Undo")
  expect settings(tab) == ["6", "132000"] and tab.bounding_box(css(".name-tag")) == tag
  tab.click("Undo")
  expect settings(tab).is_empty() and tab.is_disabled("Undo")
}
