import random
import test_tabs { css, wait }
import ../rules/names { MoonName }
import ../scenes { Scene }
import ../visitor {
  color_at, gathered, is_dark, is_golden, ledger_of, let_gpu_draw, on_moons, open_show,
  pixel_of_new_pan, rings, select, selected, tap_on,
}

with test_tabs

test as_percentage {
  1      => "0.0001%"
  12     => "0.0012%"
  70     => "0.007%"
  100    => "0.01%"
  1500   => "0.15%"
  7000   => "0.7%"
  10_000 => "1%"
}

test "the sliders set the selected moon's mass and orbit" {
  set_time_limit(8m)
  tab = open_show()
  tab.click("Pause")
  tab.click("Small moon")
  tab.click("Medium moon")
  expect selected(tab) == "Daphnis, 0.015% of the planet, 102,000 km"
    and gathered(tab) == "0 chunks"

  // Touching Pan selects it.
  tap_on(tab, :mouse, rings, pixel_of_new_pan(tab))
  expect selected(tab) == "Pan, 0.002% of the planet, 132,000 km" and gathered(tab) == "0 chunks"

  tab.type("Mass", "22")
  tab.type("Orbit", "210000")
  expect selected(tab) == "Pan, 1% of the planet, 210,000 km"
  let_gpu_draw(tab)
  expect is_golden(color_at(tab, -3.38, -1.29)) and is_dark(color_at(tab, -3.75, -1.4))

  select(tab, "Daphnis")
  expect selected(tab) == "Daphnis, 0.015% of the planet, 102,000 km"
}

test "shattering a moon returns its ice to the rings, in its own color" {
  set_time_limit(8m)
  tab = open_show()
  tab.click("A giant")
  wait(1s)
  tab.click("Pause")
  wait(300ms)
  expect on_moons(tab) > 0 and gathered(tab) == "{on_moons(tab).with_commas()} chunks"

  // Tethys has gone on to an angle of 4.1, and is moved clear of the rings.
  tab.type("Orbit", "220000")
  tab.click("Shatter")
  wait(300ms)
  let_gpu_draw(tab)
  expect ledger_of(tab) == [100_000, 0, 0, 0, 100_000]
  expect tab.count(css(".name-tag")) == 0 and tab.count(css(".editor")) == 0
  spilled = color_at(tab, -2.11, -3.0)
  expect spilled.r > 200 and spilled.b > spilled.g
}

test "a moon isn't said to be gone once its name is back in orbit" {
  set_time_limit(8m)
  tab = open_show()
  for button in ["A family", "Pause", "Shatter"] { tab.click(button) }
  expect tab.has_text(css("header"), "Pan is gone")
  tab.click("Small moon")
  expect tab.texts(css(".name-tag")).has("Pan") and not tab.has_text(css("header"), "Pan is gone")
}

test "a moon that the heading names is in orbit, unless it's said to be gone" {
  set_time_limit(8m)
  tab = open_show()
  var luck = random.new(1)
  for scene in Scene.all {
    tab.click(scene.title)
    for _ in 0..8 {
      (heading, in_orbit) = (tab.texts(css("header p"))[0], tab.texts(css(".name-tag")))
      words = heading.replace("'", " ").words().list()
      for name in MoonName.all.filter(name => words.has(name.title)) {
        expect in_orbit.has(name.title) != heading.contains("{name.title} is gone")
      }

      adds = in_orbit.is_empty() or (in_orbit.size < 8 and luck.below(2) == 0)
      tab.click(if adds { "Small moon" } else { "Shatter" })
    }
  }
}
