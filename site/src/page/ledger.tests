import test_tabs { BrowserTab, css, wait }
import ../visitor { gathered, ledger_of, on_moons, open_show }

with test_tabs

const untouched: List<Int> = [100_000, 0, 0, 0, 100_000]

test "the ledger follows the ice, and its figures add up" {
  set_time_limit(8m)
  tab = open_show()
  expect tab.texts(css(".ledger dt")) == ["In the rings", "On moons", "Fallen", "Escaped", "In all"]
  expect ledger_of(tab) == untouched

  tab.click("A giant")
  tab.click("16×")
  wait(800ms)
  [in_rings, captured, fallen, escaped, total] = ledger_of(tab) else panic("a figure is missing")
  expect in_rings > captured > fallen > escaped > 0
  expect in_rings + captured + fallen + escaped == 100_000 and total == 100_000

  tab.click("Smooth disk")
  wait(100ms)
  expect ledger_of(tab) == untouched
}

// Pan has gathered some ice, and time is paused.
fn open_with_icy_pan() -> BrowserTab {
  tab = open_show()
  tab.click("Large moon")
  wait(200ms)
  tab.click("Pause")
  wait(300ms)
  expect on_moons(tab) > 0 and gathered(tab) == "{on_moons(tab).with_commas()} chunks"
  tab
}

test "a shattered moon's ice is never shown on it, or on the next moon of its name" {
  set_time_limit(8m)
  tab = open_with_icy_pan()
  tab.click("Shatter")
  expect ledger_of(tab) == untouched

  tab.click("Small moon")
  expect tab.texts(css(".name-tag")) == ["Pan"]
  always(() => on_moons(tab) == 0 and gathered(tab) == "0 chunks", () => wait(600ms))
}

test "one disk's figures never show for the next" {
  set_time_limit(8m)
  tab = open_with_icy_pan()
  always(
    () => tab.count(css(".name-tag")) == 1 or on_moons(tab) == 0,
    () => {
      tab.click("Smooth disk")
      wait(300ms)
    },
  )

  expect tab.count(css(".name-tag")) == 0
}

test "the figures go with the GPU, and start over when it's back" {
  set_time_limit(8m)
  tab = open_with_icy_pan()
  tab.lose_gpu(1s)
  wait(500ms)
  expect tab.count(css(".name-tag")) == 0 and tab.count(css(".ledger")) == 0

  wait(2s)
  expect tab.texts(css(".name-tag")) == ["Pan"] and gathered(tab) == "0 chunks"
  expect tab.has_text(css("header"), "the ice has started over")
  expect ledger_of(tab) == untouched
}
