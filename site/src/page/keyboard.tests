// A visitor who has only a keyboard can do, and find out, all that a pointer can.
import test_tabs { BrowserTab, css, wait }
import ../visitor { is_ridden, open_show, rings, selected, strip_pixel }

with test_tabs

// Goes to a control by the Tab key, and presses a key there.
fn tab_to_and_press(tab: BrowserTab, control: Str, key: Str) {
  for _ in 0..40 {
    if not tab.is_focused(control) { tab.press("tab") }
  }

  expect tab.is_focused(control)
  tab.press(key)
}

test "the keyboard zooms in on the rings" {
  set_time_limit(8m)
  tab = open_show()
  tab_to_and_press(tab, rings, "+")
  expect tab.is_visible("Show everything")
}

test "the keyboard pans each way, zooms out, and shows everything again" {
  set_time_limit(8m)
  tab = open_show()
  for button in ["Pause", "Small moon"] { tab_to_and_press(tab, button, "enter") }
  (box, start) = (tab.bounding_box(rings), tab.bounding_box(css(".name-tag")))
  for (key, across, down) in [
    ("left", 0.1, 0.0), ("up", 0.1, 0.1), ("right", 0.0, 0.1), ("down", 0.0, 0.0),
  ] {
    tab_to_and_press(tab, rings, key)
    tag = tab.bounding_box(css(".name-tag"))
    expect tag.x.is_near(start.x + across * box.width, 1.0)
    expect tag.y.is_near(start.y + down * box.height, 1.0)
  }

  // Pan is to the left of the planet.
  tab.press("-")
  expect tab.bounding_box(css(".name-tag")).x > start.x + 10.0
  tab_to_and_press(tab, "Show everything", "enter")
  wait(1s)
  expect tab.bounding_box(css(".name-tag")).x.is_near(start.x, 1.0)
}

test "the keyboard runs a whole experiment, and asks about its gap and its ice" {
  set_time_limit(8m)
  tab = open_show()
  for button in ["Clear a gap", "Pause", "Shatter", "Large moon"] {
    tab_to_and_press(tab, button, "enter")
  }

  tab_to_and_press(tab, "Mass", "right")
  tab_to_and_press(tab, "Orbit", "left")
  expect selected(tab) == "Pan, 0.2% of the planet, 131,900 km"

  tab_to_and_press(tab, "Distance to ask about", "right")
  expect tab.texts(css(".verdict"))
    == ["No gap here. This ice is 100% as dense as the starting disk."]
  expect tab.is_visible("132,750 km")
  expect tab.bounding_box(css(".cursor")).x.is_near(strip_pixel(tab, 132_750, 0.0).0, 1.0)
  tab.press("end")
  expect tab.is_visible("419,750 km") and tab.has_text(css(".verdict"), "ice on both sides")

  for button in ["Ride along", "16×"] { tab_to_and_press(tab, button, "enter") }
  expect not tab.is_visible("419,750 km")
  wait(1s)
  tab_to_and_press(tab, "Next gap", "enter")
  expect tab.has_text(css(".verdict"), "In the gap from")
  expect is_ridden(tab)
}

test "the keyboard merges moon after moon, and is never left nowhere" {
  set_time_limit(8m)
  tab = open_show()
  for button in ["Pause", "Medium moon", "Large moon", "Small moon"] {
    tab_to_and_press(tab, button, "enter")
  }

  tab_to_and_press(tab, "Merge with Pan", "enter")
  expect tab.is_focused("Merge with Daphnis")
  tab.press("space")
  expect selected(tab).starts_with("Daphnis, 0.167% of the planet,")
  expect tab.is_disabled("Merge") and tab.is_focused(css(".moon-list button", text: "Daphnis"))
}
