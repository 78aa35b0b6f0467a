import random
import test_tabs { BrowserTab, css, wait }
import ../visitor {
  Pointer, clock_of, drag_on, go_to, let_go, look_back_to, mass_stop, open_at_the_start, open_show,
  pixel_of, pixel_of_moon, pixel_of_new_pan, press_on, rings, run_for, selected, tap_on,
}

with test_tabs

// Leaves the page this many pixels short of its foot.
fn scroll_to_foot(tab: BrowserTab, short: F64) {
  for down in [2000.0, -short] { tab.scroll_by(css(".editor h2"), 0.0, down) }
}

// What a scroll mustn't change: the time shown, the moon, and where each slider is.
fn state_of(tab: BrowserTab) -> List<Text> {
  tab.texts(css("[role=timer], .past p, .editor label b"))
    + ["Mass", "Orbit", "Look back"].map(slider => tab.value(slider))
}

// Starts `along` a slider, from 0 to 1, and expects the page to scroll and nothing else to happen.
// The finger may `waver` sideways before it sets off.
fn expect_only_to_scroll(
  tab: BrowserTab,
  slider: Str,
  along: F64,
  across: F64,
  down: F64,
  waver: F64 = 0.0,
) {
  (before, box) = (state_of(tab), tab.bounding_box(slider))
  tab.finger_down(slider, box.width * along, box.height / 2.0)
  top = tab.bounding_box(slider).y
  if waver != 0.0 {
    tab.finger_move(slider, box.width * along + waver, box.height / 2.0)
  }

  expect state_of(tab) == before
  tab.finger_move(slider, box.width * along + across, box.height / 2.0 + down)
  expect state_of(tab) == before
  tab.finger_up()
  expect state_of(tab) == before and (tab.bounding_box(slider).y - top) / down > 0.5
}

test "a swipe that starts on Mass or Orbit only scrolls, and a tap there sets it" {
  set_time_limit(8m)
  tab = open_at_the_start("Herd a band", is_on_phone: true)
  for slider in ["Mass", "Orbit"] {
    scroll_to_foot(tab, 150.0)
    expect_only_to_scroll(tab, slider, 0.8, 0.0, -150.0)
    expect selected(tab) == "Prometheus, 0.007% of the planet, 119,000 km"
    expect tab.is_disabled("Undo")
  }

  box = tab.bounding_box("Mass")
  tap_on(tab, :finger, "Mass", (box.width * 0.8, box.height / 2.0))
  expect selected(tab) == "Prometheus, 0.2% of the planet, 119,000 km" and tab.value("Mass") == "18"
  tab.click("Undo")
  expect selected(tab) == "Prometheus, 0.007% of the planet, 119,000 km" and tab.is_disabled("Undo")
}

test "a swipe that starts on Look back only scrolls, and a drag along it looks back" {
  set_time_limit(16m)
  tab = open_at_the_start("Clear a gap", is_on_phone: true)
  run_for(tab, 16s)
  scroll_to_foot(tab, 150.0)
  expect_only_to_scroll(tab, "Look back", 0.05, 0.0, 100.0)
  expect clock_of(tab) == "0:16" and tab.attribute("Look back", "aria-valuetext") == "Now"

  box = tab.bounding_box("Look back")
  tab.finger_down("Look back", box.width - 8.0, box.height / 2.0)
  tab.finger_move("Look back", 4.0, box.height / 2.0)
  expect tab.is_visible("This is the past, at 0:00.")
  tab.finger_up()
  expect clock_of(tab) == "0:00" and tab.value("Look back") == "0"
}

test "no scroll or pinch sets a slider, wherever it starts and however it slants" {
  set_time_limit(16m)
  tab = open_at_the_start("Herd a band", is_on_phone: true)
  tab.type("Mass", "12")

  // The strip's own slider is for the keyboard, and takes no finger. A new one belongs here too.
  sliders = ["Mass", "Orbit", "Look back"]
  expect tab.count(css("input[type=range]")) == sliders.size + 1
  var luck = random.new(1)
  for slider in sliders {
    scroll_to_foot(tab, if slider == "Look back" { 300.0 } else { 100.0 })
    for down in [-80.0, 80.0] {
      (along, across) = (0.25 + 0.5 * luck.float(), F64(luck.between(-40, 40)))
      expect_only_to_scroll(tab, slider, along, across, down)
    }

    for waver in [-11.0, 11.0] {
      expect_only_to_scroll(tab, slider, 0.1 + 0.8 * luck.float(), waver, 9.0 * waver, waver: waver)
    }

    // One finger of this pinch stays where it landed.
    (before, still) = (state_of(tab), luck.between(1, 2))
    for finger in [1, 2] {
      tab.finger_down(slider, 30.0 + 40.0 * F64(finger), 10.0, finger: finger)
    }

    tab.finger_move(slider, if still == 1 { 160.0 } else { 20.0 }, 10.0, finger: 3 - still)
    for finger in luck.sample([1, 2], 2) { tab.finger_up(finger: finger) }
    expect state_of(tab) == before
  }

  tab.click("Undo")
  expect selected(tab) == "Prometheus, 0.007% of the planet, 119,000 km" and tab.is_disabled("Undo")
}

// The finger stays down.
fn start_dragging_mass(tab: BrowserTab, from: Int, to: Int) {
  press_on(tab, :finger, "Mass", mass_stop(tab, from))
  go_to(tab, :finger, "Mass", mass_stop(tab, to))
}

test "a drag of Mass ends at an undo or a new experiment, and a new drag then works" {
  set_time_limit(16m)
  (button, stop, afterward) = each(
    ("Undo", 8, "Pan, 0.004% of the planet, 133,500 km"),
    ("A family", 2, "Pan, 0.0003% of the planet, 95,000 km"),
  )

  tab = open_at_the_start("Clear a gap")
  start_dragging_mass(tab, 8, 12)
  expect selected(tab) == "Pan, 0.02% of the planet, 133,500 km"
  for pressed in [button, "Pause"] { tab.click(pressed) }
  for further in [14, 16, 18] {
    wait(1500ms)
    go_to(tab, :finger, "Mass", mass_stop(tab, further))
    expect selected(tab) == afterward and tab.value("Mass") == "{stop}"
  }

  tab.finger_up()
  expect selected(tab) == afterward and tab.value("Mass") == "{stop}" and tab.is_disabled("Undo")

  start_dragging_mass(tab, stop, 14)
  wait(1500ms)
  go_to(tab, :finger, "Mass", mass_stop(tab, 18))
  tab.finger_up()
  expect selected(tab).starts_with("Pan, 0.2% of the planet")
  tab.click("Undo")
  expect selected(tab) == afterward and tab.is_disabled("Undo")
}

test "a drag of Mass that the browser cancels stays where it had got to, as one change" {
  set_time_limit(8m)
  tab = open_at_the_start("Clear a gap", is_on_phone: true)
  start_dragging_mass(tab, 8, 12)
  tab.cancel_touch()
  expect selected(tab) == "Pan, 0.02% of the planet, 133,500 km"
  tab.click("Undo")
  expect selected(tab) == "Pan, 0.004% of the planet, 133,500 km" and tab.is_disabled("Undo")
}

test "a drag of Mass ends when the other hand moves the moon, and each is undone by itself" {
  set_time_limit(8m)
  tab = open_show()
  for button in ["Pause", "Small moon"] { tab.click(button) }
  start_dragging_mass(tab, 6, 9)
  is_by_key = each(false, true)
  if is_by_key {
    tab.press_in("Orbit", "right")
  } else {
    drag_on(tab, :mouse, rings, pixel_of_new_pan(tab), pixel_of(tab, 0.0, 3.0))
  }

  // A pixel of the picture is nearly 1,000 km.
  km = tab.value("Orbit").to_int() else panic("there's no orbit")
  expect if is_by_key { km == 132_100 } else { (km - 180_000).abs() <= 200 }
  go_to(tab, :finger, "Mass", mass_stop(tab, 22))
  tab.finger_up()
  expect selected(tab) == "Pan, 0.007% of the planet, {km.with_commas()} km"
  for mass in ["0.007%", "0.002%"] {
    tab.click("Undo")
    expect selected(tab) == "Pan, {mass} of the planet, 132,000 km"
  }
}

test "a moment that's kept during a slider's drag has the value reached so far" {
  set_time_limit(16m)
  tab = open_at_the_start("Clear a gap")
  run_for(tab, 14400ms)
  start_dragging_mass(tab, 8, 12)
  run_for(tab, 1600ms)
  go_to(tab, :finger, "Mass", mass_stop(tab, 18))
  tab.finger_up()
  look_back_to(tab, "0:15")
  expect selected(tab) == "Pan, 0.02% of the planet, 133,500 km"
  tab.click("Back to now")
  expect selected(tab) == "Pan, 0.2% of the planet, 133,500 km"
  tab.click("Undo")
  expect selected(tab) == "Pan, 0.004% of the planet, 133,500 km" and tab.is_disabled("Undo")
}

// What the other hand can do while a slider is held. The first three aren't changes.
type Interruption =
  | undo
  | look_back
  | start_over
  | add
  | shatter
  | merge
  | carry
  | key(slider: Text)
  | drag(slider: Text)

fn interrupt(tab: BrowserTab, pointer: Pointer, interruption: Interruption) {
  match interruption {
    :undo => tab.press_in("Undo", "enter")
    :look_back => for key in ["left", "end"] { tab.press_in("Look back", key) }
    :start_over => for button in ["Herd a band", "Pause"] { tab.press_in(button, "enter") }
    :add => tab.press_in("Small moon", "enter")
    :shatter => tab.press_in("Shatter", "enter")
    :merge => tab.press_in(css("#merge"), "enter")
    :key(slider) => tab.press_in(slider, "right")
    :carry => drag_on(tab, pointer, rings, pixel_of_moon(tab, "Prometheus"), (500.0, 300.0))
    :drag(slider) => drag_on(tab, pointer, slider, (20.0, 10.0), (50.0, 10.0))
  }
}

// Each moment is a stop on "Look back", so this has how many there are.
fn state_and_moons(tab: BrowserTab) -> List<Text> { state_of(tab) + tab.texts(css(".name-tag")) }

test "whatever interrupts a slider's drag ends it, and one undo takes back just that" {
  set_time_limit(32m)
  (held, other, pointer, other_pointer) = each(
    ("Mass", "Orbit", Pointer.finger, Pointer.mouse),
    ("Orbit", "Mass", Pointer.mouse, Pointer.finger),
  )

  interruptions: List<Interruption> = [
    :undo, :look_back, :start_over, :add, :shatter, :merge, :carry, :key(held), :key(other),
    :drag(held), :drag(other),
  ]

  tab = open_show()
  var luck = random.new(if pointer is :finger { 1 } else { 2 })
  for interruption in interruptions {
    for button in ["Herd a band", "Pause", "Prometheus"] { tab.click(button) }
    tab.type(other, tab.attribute(other, "min") else "")
    wait(1s)

    // The press may not have gone anywhere yet.
    press_on(tab, pointer, held, (F64(luck.between(80, 120)), 10.0))
    if luck.chance(0.7) {
      go_to(tab, pointer, held, (F64(luck.between(150, 190)), 10.0))
    }

    before = (tab.texts(css(".editor label b, .name-tag")), tab.value("Look back"))
    interrupt(tab, other_pointer, interruption)
    after = state_and_moons(tab)

    go_to(tab, pointer, held, (250.0, 10.0))
    expect state_and_moons(tab) == after
    let_go(tab, pointer)
    expect state_and_moons(tab) == after

    if interruption is :undo | :look_back | :start_over { continue }
    for button in ["Undo", "Prometheus"] { tab.click(button) }
    expect (tab.texts(css(".editor label b, .name-tag")), tab.value("Look back")) == before
  }
}

test "a slider that's let go while she looks back works as usual when she's back" {
  set_time_limit(16m)
  tab = open_show()
  for button in ["Pause", "Small moon"] { tab.click(button) }
  for pointer in [Pointer.finger, :mouse] {
    press_on(tab, pointer, "Mass", mass_stop(tab, 9))
    tab.press_in("Look back", "left")
    let_go(tab, pointer)
    tab.press_in("Look back", "end")

    // A screen reader sets it like this, with no key or pointer.
    tab.type("Mass", "12")
    expect selected(tab) == "Pan, 0.02% of the planet, 132,000 km"
    tap_on(tab, :finger, "Mass", mass_stop(tab, 18))
    expect selected(tab) == "Pan, 0.2% of the planet, 132,000 km"
  }
}
