import test_tabs { css, wait }
import ../visitor { open_show }

with test_tabs

test "the ledger follows the ice, and its figures add up" {
  set_time_limit(8m)
  tab = open_show()
  expect tab.texts(css(".ledger dt")) == ["In the rings", "On moons", "Fallen", "Escaped", "In all"]
  untouched: List<Text> = ["100,000", "0", "0", "0", "100,000"]
  expect tab.texts(css(".ledger dd")) == untouched

  tab.click("A giant")
  tab.click("16×")
  wait(800ms)
  figures = tab.texts(css(".ledger dd")).filter_map(text => text.replace(",", "").to_int())
  [in_rings, on_moons, fallen, escaped, total] = figures else panic("a figure is missing")
  expect in_rings > on_moons > fallen > escaped > 0
  expect in_rings + on_moons + fallen + escaped == 100_000 and total == 100_000

  tab.click("Smooth disk")
  wait(100ms)
  expect tab.texts(css(".ledger dd")) == untouched
}
