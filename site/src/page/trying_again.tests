import test_tabs { BrowserTab, css, wait }
import ../visitor {
  answer_at, clock_of, is_dark, ledger_of, look, look_back_to, open_show, run_for, speed_of,
  stops_of, strip_color,
}

with test_tabs

// From 0 at the foot of the graph to 1 at its top. The starting density is at 0.417.
fn dashed_height_at(tab: BrowserTab, km: Int) -> F64 {
  points = tab.attribute(css(".abandoned polyline"), "points") else ""
  down = points.words().list()[(km - 60_000) / 500].cut(',').1 else ""
  1.0 - (down.to_float() else panic("not a point"))
}

test "a second try without Pandora opens the gap that she was blamed for" {
  set_time_limit(32m)
  tab = open_show()
  tab.click("Herd a band")
  run_for(tab, 100s)
  blame = answer_at(tab, 104_750)
  expect blame.starts_with("Probably Pandora.")
  expect blame.ends_with("five times while Pandora goes round three times.")
  expect tab.count(css(".abandoned")) == 0

  look_back_to(tab, "0:00")
  for button in ["Go on from here", "Pandora", "Shatter"] { tab.click(button) }
  wait(1s)
  expect speed_of(tab) == "Pause" and clock_of(tab) == "0:00"
  expect tab.texts(css(".abandoned span")) == ["1:40"]
  expect dashed_height_at(tab, 149_000) < 0.1 and dashed_height_at(tab, 133_000) > 0.7
  expect answer_at(tab, 149_000).starts_with("No gap here.") and tab.is_disabled("Next gap")
  look(tab)
  expect [0.25, 0.38, 0.7, 0.99].all(down => not is_dark(strip_color(tab, 149_000, down)))

  run_for(tab, 100s)
  expect clock_of(tab) == "1:40" and answer_at(tab, 104_750).starts_with("Unexplained.")
  expect dashed_height_at(tab, 149_000) < 0.1

  // The next return replaces the dashed line.
  run_for(tab, 1s)
  look_back_to(tab, "0:15")
  tab.press_in("Go on from here", "enter")
  expect tab.texts(css(".abandoned span")) == ["1:41"] and dashed_height_at(tab, 149_000) > 0.3
  expect tab.is_focused("Look back")
}

// She has gone back once, set Janus's mass, and now looks back at 0:30, having left at 4×.
fn open_looking_back() -> BrowserTab {
  tab = open_show()
  tab.click("Keep time")
  run_for(tab, 1s)
  look_back_to(tab, "0:00")
  tab.click("Go on from here")
  run_for(tab, 31s)
  tab.type("Mass", "22")
  for button in ["Small moon", "4×"] { tab.click(button) }
  look_back_to(tab, "0:30")
  expect tab.texts(css(".name-tag")) == ["Janus"] and tab.count(css(".abandoned")) == 1
  tab
}

fn expect_no_past(tab: BrowserTab) {
  expect clock_of(tab) == "0:00" and tab.count(css(".abandoned, .moment-mark, .past button")) == 0
  expect stops_of(tab) == ["0:00", "Now"]
}

test "starting over while she looks back forgets every moment" {
  set_time_limit(16m)
  tab = open_looking_back()
  tab.click("Clear a gap")
  expect_no_past(tab)
  expect ledger_of(tab) == [100_000, 0, 0, 0, 100_000]
  wait(1s)
  expect clock_of(tab) == "0:01" and tab.texts(css(".name-tag")) == ["Pan"]
}

test "so does losing the GPU, which keeps the present's moons and speed" {
  set_time_limit(16m)
  tab = open_looking_back()
  tab.lose_gpu(1s)
  wait(2100ms)
  expect_no_past(tab)
  expect tab.texts(css(".name-tag")) == ["Janus", "Pan"] and speed_of(tab) == "4×"
  tab.click(css(".moon-list button", text: "Janus"))
  expect tab.texts(css(".editor b"))[0] == "1% of the planet"
  wait(250ms)
  expect clock_of(tab) == "0:01"
}
