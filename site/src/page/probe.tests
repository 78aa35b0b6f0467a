import test_tabs { BrowserTab, css, wait }
import ../visitor {
  color_at, headline, is_golden, is_icy, let_gpu_draw, open_show, pixel_of, pixel_of_moon, point_at,
  press_on, rings, strip_pixel, tap_on,
}

with test_tabs

const strip = css("#record")

test "touching a gap names its moon, until the moon is gone" {
  set_time_limit(32m)
  tab = open_show()
  expect tab.is_disabled("Next gap")
  tab.click("Medium moon")
  tap_on(tab, :mouse, rings, pixel_of(tab, 0.0, 2.2))
  expect headline(tab) == "No gap here."

  tab.click("16×")
  wait(3s)
  tab.click("Pause")
  wait(300ms)
  let_gpu_draw(tab)
  expect not is_icy(color_at(tab, -2.2, 0.0)) and is_icy(color_at(tab, -2.9, 0.0))
  tap_on(tab, :mouse, rings, pixel_of(tab, -2.9, 0.0))
  expect headline(tab) == "No gap here."
  tap_on(tab, :mouse, rings, pixel_of(tab, -2.3, 0.0))
  expect headline(tab) == "Probably Pan."

  // The strip marks the gap and the moon, and can be touched too.
  (x, y) = strip_pixel(tab, 132_000, 0.5)
  (outline, moon) = (tab.bounding_box(css(".touched-gap")), tab.bounding_box(css(".moon-mark")))
  expect outline.x < x - 20.0
    and x + 20.0 < outline.x + outline.width < x + 80.0
    and moon.x.is_near(x, 1.0)
  expect tab.count(css(".runs-off")) == 0
  tap_on(tab, :mouse, strip, (10.0, y))
  expect headline(tab) == "No gap here."
  let_gpu_draw(tab)
  unmarked = color_at(tab, -2.3, 0.0)
  tap_on(tab, :mouse, strip, (x, y))
  expect headline(tab) == "Probably Pan."
  let_gpu_draw(tab)
  expect color_at(tab, -2.3, 0.0).r > unmarked.r + 10

  // A moon that's lifted out of its orbit explains nothing.
  press_on(tab, :mouse, rings, pixel_of_moon(tab, "Pan"))
  point_at(tab, 3.5, 0.0)
  expect headline(tab) == "Unexplained."

  // Out here it keeps time with the gap, and a dashed circle points it out.
  tab.pointer_up()
  let_gpu_draw(tab)
  expect tab.has_text(css(".verdict"), "ice goes round twice while Pan goes round once.")
  circle = List.filled_by(16, k => color_at(tab, F64(k).cos() * 3.5, F64(k).sin() * 3.5))
  expect 3 <= circle.count(is_golden) <= 12

  tab.click("Shatter")
  expect headline(tab) == "Unexplained."
  tab.click("Next gap")
  expect tab.bounding_box(css(".touched-gap")).x != outline.x

  tab.click("Smooth disk")
  wait(100ms)
  expect tab.texts(css(".verdict")) == ["There are no gaps yet."]
}

test "the giant's gap can be touched and visited while the ring beyond it is faint" {
  set_time_limit(32m)
  tab = open_show()
  tab.click("A giant")
  (x, y) = strip_pixel(tab, 156_000, 0.5)

  // These look 30, 34 and 38 seconds in.
  for time in [30s, 4s, 4s] {
    wait(time)
    tap_on(tab, :mouse, strip, (x, y))
    expect headline(tab) == "Probably Tethys."
    expect tab.has_text(css(".verdict"), "Tethys orbits inside the gap from")
    expect tab.is_enabled("Next gap")
  }

  tab.click("Pause")
  wait(300ms)
  tap_on(tab, :mouse, strip, (x, y))
  expect headline(tab) == "Probably Tethys."
  answer = tab.texts(css(".verdict"))
  outline = tab.bounding_box(css(".touched-gap"))
  expect outline.x < x < outline.x + outline.width

  // It runs off the strip's end, where there's an arrow.
  (arrow, width) = (tab.bounding_box(css(".runs-off")), tab.bounding_box(strip).width)
  expect outline.x + outline.width > width and arrow.x + arrow.width == width

  // "Next gap" goes all the way round to it.
  tap_on(tab, :mouse, strip, (1.0, y))
  expect headline(tab) == "No gap here." and tab.count(css(".runs-off")) == 0
  tab.click("Next gap")
  for _ in 0..20 {
    if tab.texts(css(".verdict")) != answer { tab.click("Next gap") }
  }

  expect tab.texts(css(".verdict")) == answer
}

// Prometheus has cleared a wide gap around 132,000 km, and time is paused.
fn open_with_gap() -> BrowserTab {
  tab = open_show()
  for button in ["Pause", "Small moon", "Small moon", "Large moon"] { tab.click(button) }
  tab.type("Orbit", "132000")
  for button in ["Pan", "Shatter", "Daphnis", "Shatter", "16×"] { tab.click(button) }
  wait(1500ms)
  tab.click("Pause")
  wait(300ms)
  tab
}

// The visitor has touched that gap. Prometheus has moved to where it takes the most words, or else
// is gone.
fn open_with_long_answer(is_explained: Bool) -> BrowserTab {
  tab = open_with_gap()
  if is_explained { tab.type("Orbit", "220000") } else { tab.click("Shatter") }
  tap_on(tab, :mouse, rings, pixel_of(tab, 0.0, 2.2))
  expect headline(tab) == if is_explained { "Probably Prometheus." } else { "Unexplained." }
  words = if is_explained { "while Prometheus goes round" } else { "such as 2:1 or 5:3." }
  expect tab.has_text(css(".verdict"), words)
  tab
}

test "a long answer isn't cut off by the strip on a phone" {
  set_time_limit(16m)
  tab = open_with_long_answer(each(true, false))
  tab.resize(320, 640)
  answer = tab.bounding_box(css(".verdict"))
  expect answer.y + answer.height <= tab.bounding_box(strip).y
  expect not tab.overflows_horizontally(css("html, .verdict"))
}

test "words stay inside their part of the page, at any width" {
  set_time_limit(16m)
  is_explained = each(true, false)
  tab = open_with_long_answer(is_explained)

  // There's an editor only while there's a moon.
  parts =
    [".caption", "header", ".editor", ".ledger"].filter(part => is_explained or part != ".editor")
  for width in reverse 320..=1520 by 50 {
    tab.resize(width, 640)
    expect not tab.overflows_horizontally(css("html, header, .caption, aside, button"))
    for part in parts {
      room = tab.bounding_box(css(part))
      for words in tab.bounding_boxes(css("{part} > *")).filter(box => box.height > 0.0) {
        expect room.y <= words.y and words.y + words.height <= room.y + room.height
      }
    }
  }
}

test "a mouse may miss a gap by three pixels, and a finger by nine" {
  set_time_limit(8m)
  tab = open_with_gap()
  tap_on(tab, :mouse, rings, pixel_of(tab, 0.0, 2.2))
  expect headline(tab) == "Probably Prometheus."
  answer = tab.texts(css(".verdict"))
  edge = answer[0].words().list()[10].replace(",", "").to_int() else panic("no distance is given")

  // That's the gap's outer edge, which has unbroken ice to its right on both canvases.
  for (canvas, (x, y)) in [
    (rings, pixel_of(tab, F64(edge) / 60_000.0, 0.0)),
    (strip, strip_pixel(tab, edge, 0.5)),
  ] {
    for miss in [2.0, 4.0, 8.0, 10.0] {
      tap_on(tab, :mouse, canvas, (x + miss, y))
      expect (tab.texts(css(".verdict")) == answer) == (miss < 3.0)
      tap_on(tab, :finger, canvas, (x + miss, y))
      expect (tab.texts(css(".verdict")) == answer) == (miss < 9.0)
    }
  }
}

test "nothing is said about a touch while the rings are gone with the GPU" {
  set_time_limit(8m)
  tab = open_show()
  tap_on(tab, :mouse, rings, pixel_of(tab, 0.0, 2.2))
  expect headline(tab) == "No gap here."
  tab.lose_gpu()
  wait(100ms)
  expect headline(tab) == ""
}
