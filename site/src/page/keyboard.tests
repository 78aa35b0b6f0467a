// A visitor who has only a keyboard can do, and find out, all that a pointer can.
import test_tabs { BrowserTab, css, wait }
import ../visitor { open_show }

with test_tabs

// Goes to a control by the Tab key, and presses a key there.
fn press_on(tab: BrowserTab, control: Str, key: Str) {
  for _ in 0..40 {
    if not tab.is_focused(control) { tab.press("tab") }
  }

  expect tab.is_focused(control)
  tab.press(key)
}

test "the keyboard zooms in on the rings" {
  set_time_limit(8m)
  tab = open_show()
  press_on(tab, css("#rings"), "+")
  expect tab.is_visible("Show everything")
}
