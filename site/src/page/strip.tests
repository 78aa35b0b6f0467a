import test_tabs { BrowserTab, css, wait }
import ../visitor { is_dark, let_gpu_draw, open_show, select, strip_color, strip_pixel }

with test_tabs

test "the strip shows the density now, and remembers how it was" {
  set_time_limit(8m)
  tab = open_show()
  let_gpu_draw(tab)
  (high_on_graph, low_on_graph, just_now, at_the_start) = (0.1, 0.25, 0.375, 0.999)
  expect not is_dark(strip_color(tab, 86_000, low_on_graph))
  expect is_dark(strip_color(tab, 86_000, high_on_graph))
  expect is_dark(strip_color(tab, 82_000, low_on_graph))
  expect not is_dark(strip_color(tab, 178_000, low_on_graph))
  expect is_dark(strip_color(tab, 182_000, low_on_graph))
  expect not is_dark(strip_color(tab, 86_000, 0.99))
  label = tab.bounding_box(css(".scale span", text: "120,000 km"))
  expect (label.x + label.width / 2.0).is_near(strip_pixel(tab, 120_000, 0.0).0, 1.0)

  tab.click("A giant")
  wait(1s)
  tab.click("4×")
  wait(4s)

  // Neither a hidden tab nor a pause pushes the past down the strip.
  tab.hide()
  wait(5s)
  tab.show()
  tab.click("Pause")
  wait(5s)
  let_gpu_draw(tab)
  expect is_dark(strip_color(tab, 160_000, low_on_graph))
  expect is_dark(strip_color(tab, 160_000, just_now))
  expect strip_color(tab, 160_000, at_the_start).b > 130
}

// Whether the strip shows the giant's gap beside each of its labels, from the top down.
fn gap_at_labels(tab: BrowserTab, frame_rate: Int) -> List<(Text, Bool)> {
  tab.click("Pause")
  wait(300ms)
  let_gpu_draw(tab, frame_rate)
  strip = tab.bounding_box(css("#record"))
  tab.texts(css(".times span")).map(reading => {
    label = tab.bounding_box(css(".times span", text: reading))
    down = (label.y + label.height / 2.0 - strip.y) / strip.height
    (reading, is_dark(strip_color(tab, 160_000, down)))
  })
}

test "a gap is beside each of the strip's labels if it was there at that time, at any pace" {
  set_time_limit(32m)

  // A frame moves the ice by at most 50 ms at 1×, so each of these takes 16 s of the rings' time.
  (speed, frame_rate, stretch) = each(("4×", 20, 4s), ("16×", 20, 1s), ("16×", 1, 20s))
  tab = open_show(frame_rate: frame_rate)
  tab.click("Smooth disk")
  tab.click(speed)
  wait(stretch)
  tab.click("Large moon")
  tab.type("Mass", "22")
  tab.type("Orbit", "156000")
  wait(stretch)
  expect gap_at_labels(tab, frame_rate) == [("0:32", true), ("0:16", false), ("0:00", false)]

  tab.click(speed)
  wait(stretch * 2)
  expect gap_at_labels(tab, frame_rate) == [("1:04", true), ("0:32", true), ("0:00", false)]
}

test "the key has the strip's own colors, and says what a ratio means" {
  set_time_limit(8m)
  tab = open_show(320, 640)
  let_gpu_draw(tab)
  expect tab.texts(css(".key span")) == [
    "No ice",
    "Half",
    "As at 0:00",
    "Double",
    "Five times",
    "A moon",
    "2:1 Ice goes round twice to that moon's once",
  ]

  for (place, km) in [(1, 200_000), (3, 130_000)] {
    style = tab.attribute(css(".key span:nth-child({place}) .swatch"), "style")
    (_, numbers) = (style else "").cut('(')
    swatch = (numbers else "").cut(')').0.split(',').list().filter_map(n => n.trim().to_float())
    shown = strip_color(tab, km, 0.7)
    for at, level in [shown.r, shown.g, shown.b] { expect swatch[at].is_near(F64(level), 3.0) }
  }
}

test "a ratio's mark never covers a moon's dot" {
  set_time_limit(8m)
  tab = open_show()
  for button in ["Herd a band", "Pause"] { tab.click(button) }

  // Prometheus is put right on Pandora's 3:2.
  tab.type("Orbit", "113700")
  select(tab, "Pandora")
  for width in [320, 700, 1500] {
    tab.resize(width, 640)
    dots = tab.bounding_boxes(css(".moon-mark .dot"))
    label = tab.bounding_box(css(".ratio-mark span", text: "3:2"))
    expect label.x < dots[0].x < label.x + label.width
    for other in tab.bounding_boxes(css(".record span, .caption")) {
      expect dots.all(dot => not dot.overlaps(other))
    }
  }
}
