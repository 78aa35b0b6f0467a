import test_tabs { css, wait }
import ../visitor { color_at, is_golden, is_icy, let_gpu_draw, open_show, pixel_of, speed_of }

with test_tabs

test "an experiment's moon is drawn and named where it is, and kicked ice glows" {
  set_time_limit(8m)
  tab = open_show()
  tab.click("A giant")
  tab.click("Pause")
  wait(1s)
  let_gpu_draw(tab)
  expect tab.texts(css(".name-tag")) == ["Tethys"]
  expect tab.has_text(css("header"), "Tethys swallows ice")

  // Tethys starts 2.6 radii out, at an angle of 3.5, and is pink.
  moon = color_at(tab, -2.48, -0.95)
  expect moon.r > 170 and moon.b > 170 and moon.g < moon.r - 30
  (x, y) = pixel_of(tab, -2.435, -0.912)
  tag = tab.bounding_box(css(".name-tag"))
  expect (tag.x + tag.width / 2.0).is_near(x, 1.0) and y < tag.y < y + 30.0

  tab.click("16×")
  wait(300ms)
  tab.click("Pause")
  let_gpu_draw(tab)
  around = List.filled_by(12, k => color_at(tab, F64(k).cos() * 1.7, F64(k).sin() * 1.7))
  expect around.count(is_golden) >= 3

  tab.click("Smooth disk")
  let_gpu_draw(tab)
  expect tab.count(css(".name-tag")) == 0 and is_icy(color_at(tab, -2.48, -0.95))
}

test "each speed moves a moon as many times as fast as its button says" {
  set_time_limit(8m)
  tab = open_show()
  tab.click("Pause")
  tab.click("Small moon")

  // Pan starts 2.2 radii out, at an angle of 3.5, and at 1× it turns 0.766 radians a second.
  var angle = 3.5
  for (button, factor) in [("4×", 4.0), ("1×", 1.0), ("Pause", 0.0), ("16×", 16.0)] {
    tab.click(button)
    wait(200ms)
    angle += 0.766 * 0.2 * factor
    tag = tab.bounding_box(css(".name-tag"))
    expect (tag.x + tag.width / 2.0).is_near(pixel_of(tab, 2.2 * angle.cos(), 0.0).0, 1.0)
  }
}

test "each experiment starts at its own speed, even from a pause" {
  set_time_limit(8m)
  tab = open_show()
  for (experiment, speed) in [
    ("Smooth disk", "1×"), ("Clear a gap", "1×"), ("A giant", "1×"), ("Herd a band", "4×"),
    ("Keep time", "4×"), ("A family", "4×"),
  ] {
    for button in ["Pause", experiment] { tab.click(button) }
    expect speed_of(tab) == speed
  }
}
