import test_tabs { BrowserTab, css, wait }
import ../visitor {
  answer_at, clock_of, every_moon, gathered, go_to, is_ridden, ledger_of, listed, mass_stop,
  on_moons, open_at_the_start, open_show, pick_up, pixel_of_moon, point_at, press_on, rings,
  run_for, select, selected, speed_of, stops_of,
}

with test_tabs

const merge_button = css(".editor .actions button:last-child")

fn open_with_small_moons(count: Int) -> BrowserTab {
  tab = open_show()
  tab.click("Pause")
  for _ in 0..count { tab.click("Small moon") }
  tab
}

fn news(tab: BrowserTab) -> Text { tab.texts(css("header p"))[0] }

test "two shepherds become one, which clears a gap where their band was" {
  set_time_limit(32m)
  tab = open_at_the_start("Herd a band")
  select(tab, "Pandora")
  tab.click("Merge with Prometheus")
  expect every_moon(tab) == ["Pandora, 0.014% of the planet, 134,000 km"]

  tab.click("Undo")
  select(tab, "Prometheus")
  tab.click("Merge with Pandora")
  wait(1s)
  expect every_moon(tab) == ["Prometheus, 0.014% of the planet, 134,000 km"]
  expect news(tab) == "Pandora has merged into Prometheus."
  expect speed_of(tab) == "Pause" and clock_of(tab) == "0:00" and tab.is_disabled("Merge")

  run_for(tab, 1m)
  expect clock_of(tab) == "1:00" and answer_at(tab, 134_000).starts_with("Probably Prometheus.")
  expect selected(tab) == "Prometheus, 0.014% of the planet, 134,000 km"
}

test "each of the family is offered its nearest neighbor, and a merge leaves the others alone" {
  set_time_limit(8m)
  tab = open_at_the_start("A family")
  for (name, neighbor) in [
    ("Daphnis", "Pan"), ("Atlas", "Pandora"), ("Pandora", "Atlas"), ("Mimas", "Pandora"),
    ("Pan", "Daphnis"),
  ] {
    select(tab, name)
    expect tab.texts(merge_button) == ["Merge with {neighbor}"]
  }

  for button in ["Ride along", merge_button] { tab.click(button) }
  expect selected(tab) == "Daphnis, 0.0011% of the planet, 108,100 km"
  expect is_ridden(tab)
  expect every_moon(tab)[1..] == [
    "Atlas, 0.002% of the planet, 139,000 km",
    "Pandora, 0.0005% of the planet, 164,000 km",
    "Mimas, 0.02% of the planet, 212,000 km",
  ]

  expect news(tab) == "Pan has merged into Daphnis."
  tab.click("Small moon")
  expect listed(tab) == ["Daphnis", "Atlas", "Pandora", "Mimas", "Pan"]
  expect news(tab).starts_with("Kicked ice glows gold")
}

test "a merge has a moment of its own, and one undo takes it back" {
  set_time_limit(8m)
  tab = open_at_the_start("A family")
  tab.click("Merge with Daphnis")
  expect stops_of(tab) == ["0:00", "0:00, before Pan was merged into Daphnis", "Now"]
  tab.press("left")
  expect tab.texts(css(".past p"))
    == ["This is the past, at 0:00. Next, Pan was merged into Daphnis."]
  expect listed(tab).size == 5 and tab.is_disabled("Merge with Pan")

  for button in ["Back to now", "Undo"] { tab.click(button) }
  expect every_moon(tab)[..2]
    == ["Pan, 0.0003% of the planet, 95,000 km", "Daphnis, 0.0008% of the planet, 113,000 km"]
  expect tab.is_disabled("Undo")
}

test "a tie goes to the inner moon or the first listed, and half of 100 km goes outward" {
  set_time_limit(8m)
  tab = open_with_small_moons(3)
  for (daphnis, pan) in [("102000", "117,000"), ("102100", "117,100"), ("162000", "147,000")] {
    select(tab, "Daphnis")
    tab.type("Orbit", daphnis)
    select(tab, "Pan")
    tab.click("Merge with Daphnis")
    expect every_moon(tab)
      == ["Pan, 0.004% of the planet, {pan} km", "Prometheus, 0.002% of the planet, 162,000 km"]
    tab.click("Undo")
  }
}

test "a double click merges just once" {
  set_time_limit(8m)
  tab = open_with_small_moons(3)
  select(tab, "Pan")
  tab.double_click("Merge with Daphnis")
  expect every_moon(tab)
    == ["Pan, 0.004% of the planet, 117,000 km", "Prometheus, 0.002% of the planet, 162,000 km"]
}

test "two moons are too heavy to merge only if their sum is over 1% of the planet" {
  set_time_limit(8m)
  tab = open_at_the_start("A giant")
  tab.click("Small moon")
  for name in ["Pan", "Tethys"] {
    select(tab, name)
    expect tab.is_disabled("Too heavy to merge")
  }

  tab.type("Mass", "21")
  select(tab, "Pan")
  tab.type("Mass", "19")
  tab.click("Merge with Tethys")
  expect every_moon(tab) == ["Tethys, 1% of the planet, 148,800 km"]
}

test "the merged moon has the ice of both at once, and the show goes on at its speed" {
  set_time_limit(8m)
  tab = open_show()
  for button in ["Large moon", "Large moon", "4×"] { tab.click(button) }
  wait(500ms)
  (before, on_both) = (ledger_of(tab), on_moons(tab))
  expect gathered(tab) != "{on_both.with_commas()} chunks"

  tab.click("Merge with Pan")
  expect ledger_of(tab) == before and speed_of(tab) == "4×" and clock_of(tab) == "0:02"
  expect gathered(tab) == "{on_both.with_commas()} chunks"
  wait(500ms)
  expect clock_of(tab) == "0:04" and on_moons(tab) > on_both
}

test "the button fits beside Shatter with the longest name, and neither moves when it's pressed" {
  set_time_limit(8m)
  tab = open_show(each(320, 1000), 700)
  for button in ["Herd a band", "Pause", "Pandora"] { tab.click(button) }
  expect tab.texts(merge_button) == ["Merge with Prometheus"]
  expect not tab.overflows_horizontally(css("html, aside, .actions, button"))

  // On a phone, this scrolls to it.
  tab.focus(merge_button)
  (shatter, merge) = (tab.bounding_box("Shatter"), tab.bounding_box(merge_button))
  expect merge.y == shatter.y and merge.x > shatter.x + shatter.width

  tab.click(merge_button)
  expect (tab.bounding_box("Shatter"), tab.bounding_box("Merge")) == (shatter, merge)
}

test "a ride with either moon goes on with the merged one, and a third moon's isn't taken over" {
  set_time_limit(8m)
  tab = open_with_small_moons(3)
  for (ridden, afterward) in [("Pan", "Pan"), ("Prometheus", "Prometheus"), ("Daphnis", "Pan")] {
    select(tab, ridden)
    tab.click("Ride along")
    select(tab, "Pan")
    tab.click("Merge with Daphnis")
    wait(1500ms)
    select(tab, afterward)
    (box, tag) = (tab.bounding_box(rings), tab.bounding_box(css(".name-tag", text: afterward)))
    expect is_ridden(tab) and (tag.x + tag.width / 2.0).is_near(box.width / 2.0, 1.0)
    expect 0.35 < tag.y / box.height < 0.41
    for button in ["Ride along", "Undo"] { tab.click(button) }
  }
}

// Carries a moon to 3.4 radii, or 204,000 km.
fn carry(tab: BrowserTab, name: Str) {
  tag = tab.bounding_box(css(".name-tag", text: name))
  press_on(tab, :mouse, rings, pixel_of_moon(tab, name))
  point_at(tab, 0.0, -3.4)
  expect tab.bounding_box(css(".name-tag", text: name)) != tag
}

test "a second hand's merge calls off a drag of either moon" {
  set_time_limit(8m)
  tab = open_with_small_moons(8)
  expect tab.is_disabled("Small moon")
  carry(tab, each("Pandora", "Pan"))
  tab.press_in(css(".moon-list button", text: "Pan"), "enter")
  tab.press_in("Merge with Pandora", "enter")
  point_at(tab, 0.0, -3.0)
  tab.pointer_up()
  expect selected(tab) == "Pan, 0.004% of the planet, 124,500 km"
  expect listed(tab) == ["Pan", "Daphnis", "Prometheus", "Atlas", "Janus", "Mimas", "Tethys"]
  expect tab.texts(css(".name-tag")) == listed(tab)
  expect stops_of(tab).reversed()[..2] == ["Now", "0:00, before Pandora was merged into Pan"]

  tab.click("Small moon")
  expect listed(tab)[7..] == ["Pandora"]
}

test "a drag of a third moon, or from the tray, goes on through a merge and is undone by itself" {
  set_time_limit(8m)
  tab = open_with_small_moons(3)
  carried = each("Prometheus", "Pandora")
  if carried == "Pandora" { pick_up(tab, "Small moon") } else { carry(tab, carried) }
  point_at(tab, 0.0, -3.4)
  tab.press_in(css(".moon-list button", text: "Pan"), "enter")
  tab.press_in("Merge with Daphnis", "enter")
  tab.pointer_up()
  expect selected(tab).starts_with(carried)
  expect tab.value("Orbit").to_int() is some(km) and (km - 204_000).abs() <= 900

  tab.click("Undo")
  expect every_moon(tab)
    == ["Pan, 0.004% of the planet, 117,000 km", "Prometheus, 0.002% of the planet, 162,000 km"]
}

test "a second hand's merge ends a slider's drag" {
  set_time_limit(8m)
  tab = open_with_small_moons(2)
  press_on(tab, :mouse, "Mass", mass_stop(tab, 9))
  tab.press_in("Merge with Pan", "enter")
  go_to(tab, :mouse, "Mass", mass_stop(tab, 22))
  tab.pointer_up()
  expect every_moon(tab) == ["Daphnis, 0.009% of the planet, 108,700 km"]

  tab.click("Undo")
  expect every_moon(tab)
    == ["Pan, 0.002% of the planet, 132,000 km", "Daphnis, 0.007% of the planet, 102,000 km"]
}

test "a merged mass stays until its slider moves, and then goes to the next stop on that side" {
  set_time_limit(8m)
  tab = open_show()
  for button in ["Herd a band", "Pause", "Merge with Pandora"] { tab.click(button) }
  tab.press_in("Orbit", "right")
  expect selected(tab) == "Prometheus, 0.014% of the planet, 134,100 km"
  for (key, first, second) in [("right", "0.015%", "0.02%"), ("left", "0.01%", "0.007%")] {
    for mass in [first, second] {
      tab.press_in("Mass", key)
      expect selected(tab) == "Prometheus, {mass} of the planet, 134,100 km"
    }

    tab.click("Undo")
  }
}
