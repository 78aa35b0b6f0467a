import test_tabs { css, wait }
import ../visitor { is_dark, look, open_show, strip_color, strip_pixel }

with test_tabs

test "the strip shows the density now, and remembers how it was" {
  set_time_limit(8m)
  tab = open_show()
  look(tab)
  (high_on_graph, low_on_graph, just_now, at_the_start) = (0.1, 0.25, 0.375, 0.477)
  expect not is_dark(strip_color(tab, 86_000, low_on_graph))
  expect is_dark(strip_color(tab, 86_000, high_on_graph))
  expect is_dark(strip_color(tab, 82_000, low_on_graph))
  expect not is_dark(strip_color(tab, 178_000, low_on_graph))
  expect is_dark(strip_color(tab, 182_000, low_on_graph))
  expect not is_dark(strip_color(tab, 86_000, 0.99))
  label = tab.bounding_box(css(".scale span", text: "120,000 km"))
  expect (label.x + label.width / 2.0).is_near(strip_pixel(tab, 120_000, 0.0).0, 1.0)

  tab.click("A giant")
  wait(1s)
  tab.click("4×")
  wait(4s)

  // Neither a hidden tab nor a pause pushes the past down the strip.
  tab.hide()
  wait(5s)
  tab.show()
  tab.click("Pause")
  wait(5s)
  look(tab)
  expect is_dark(strip_color(tab, 160_000, low_on_graph))
  expect is_dark(strip_color(tab, 160_000, just_now))
  expect strip_color(tab, 160_000, at_the_start).b > 130
}
