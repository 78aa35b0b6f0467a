import test_tabs { wait }
import ../visitor { clock_of, open_show }

with test_tabs

test "the clock goes with the ice, from 0:00 for each disk" {
  set_time_limit(8m)
  tab = open_show()
  tab.click("Smooth disk")
  for (button, time, reading) in [
    ("1×", 950ms, "0:00"),
    ("1×", 50ms, "0:01"),
    ("Pause", 2s, "0:01"),
    ("4×", 500ms, "0:03"),
    ("16×", 250ms, "0:07"),
  ] {
    tab.click(button)
    wait(time)
    expect clock_of(tab) == reading
  }

  // A hidden tab moves the ice by just one frame.
  tab.click("1×")
  tab.hide()
  wait(5s)
  tab.show()
  wait(100ms)
  expect clock_of(tab) == "0:07"
  tab.click("A giant")
  expect clock_of(tab) == "0:00"
}
