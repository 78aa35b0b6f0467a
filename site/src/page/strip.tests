import test_tabs { BrowserTab, css, wait }
import ../visitor { is_dark, look, open_show, strip_color, strip_pixel }

with test_tabs

test "the strip shows the density now, and remembers how it was" {
  set_time_limit(8m)
  tab = open_show()
  look(tab)
  (high_on_graph, low_on_graph, just_now, at_the_start) = (0.1, 0.25, 0.375, 0.477)
  expect not is_dark(strip_color(tab, 86_000, low_on_graph))
  expect is_dark(strip_color(tab, 86_000, high_on_graph))
  expect is_dark(strip_color(tab, 82_000, low_on_graph))
  expect not is_dark(strip_color(tab, 178_000, low_on_graph))
  expect is_dark(strip_color(tab, 182_000, low_on_graph))
  expect not is_dark(strip_color(tab, 86_000, 0.99))
  label = tab.bounding_box(css(".scale span", text: "120,000 km"))
  expect (label.x + label.width / 2.0).is_near(strip_pixel(tab, 120_000, 0.0).0, 1.0)

  tab.click("A giant")
  wait(1s)
  tab.click("4×")
  wait(4s)

  // Neither a hidden tab nor a pause pushes the past down the strip.
  tab.hide()
  wait(5s)
  tab.show()
  tab.click("Pause")
  wait(5s)
  look(tab)
  expect is_dark(strip_color(tab, 160_000, low_on_graph))
  expect is_dark(strip_color(tab, 160_000, just_now))
  expect strip_color(tab, 160_000, at_the_start).b > 130
}

// Whether the strip shows the giant's gap at its "30 s ago" and "2 min ago" labels.
fn gap_at_labels(tab: BrowserTab, after: Duration, frame_rate: Int = 5) -> List<Bool> {
  tab.set_frame_rate(frame_rate)
  wait(after)
  tab.set_frame_rate(20)
  wait(200ms)
  look(tab)

  strip = tab.bounding_box(css("#record"))
  lately = tab.bounding_box(css(".record span", text: "30 s ago"))
  long_ago = tab.bounding_box(css(".record span", text: "2 min ago"))
  [lately.y + lately.height / 2.0, long_ago.y + long_ago.height - 0.5].map(
    y => is_dark(strip_color(tab, 160_000, (y - strip.y) / strip.height))
  )
}

test "a gap reaches each of the strip's labels when it's that old" {
  set_time_limit(32m)
  tab = open_show()
  tab.click("A giant")
  tab.click("16×")
  wait(1s)
  tab.click("1×")

  // The gap opened in the first second, so these look when it's about 27, 34, 114 and 123 s old.
  expect gap_at_labels(tab, 26s) == [false, false]
  expect gap_at_labels(tab, 7s) == [true, false]
  expect gap_at_labels(tab, 80s) == [true, false]
  expect gap_at_labels(tab, 8s) == [true, true]
}

test "the strip keeps to its labels when frames are slower than its rows" {
  set_time_limit(16m)
  tab = open_show()
  tab.click("A giant")
  tab.click("16×")
  wait(1s)
  tab.click("1×")
  expect gap_at_labels(tab, 26s, frame_rate: 1) == [false, false]
  expect gap_at_labels(tab, 7s, frame_rate: 1) == [true, false]
}
