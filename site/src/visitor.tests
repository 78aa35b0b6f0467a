// What a visitor does and sees, for the page's tests. An `x` and a `y` are in planet radii from its
// center, and a Pixel is measured from an element's top left corner.
import test_tabs { BoundingBox, BrowserTab, TestColor, css, open_blank_tab, wait }

pub const rings = css("#rings")

pub type Pixel = (F64, F64)

// The test's GPU draws slowly, so the tab draws only during `let_gpu_draw`.
pub fn open_show(
  width: Int = 1000,
  height: Int = 700,
  frame_rate: Int = 20,
  has_touch_screen: Bool = false,
) -> BrowserTab {
  tab = open_blank_tab()
  if has_touch_screen { tab.add_touch_screen() }
  tab.add_gpu()
  tab.resize(width, height)
  tab.set_frame_rate(frame_rate)
  tab.visit("/")
  tab.set_gpu_drawing(false)
  wait(2s / frame_rate)
  tab
}

pub fn open_phone() -> BrowserTab { open_show(390, 844, has_touch_screen: true) }

// Leaves an experiment paused at 0:00, with nothing to undo.
pub fn set_up(tab: BrowserTab, experiment: Str) {
  tab.click(experiment)
  look_back_to(tab, "0:00")
  tab.click("Go on from here")
}

pub fn open_at_the_start(experiment: Str, is_on_phone: Bool = false) -> BrowserTab {
  tab = if is_on_phone { open_phone() } else { open_show() }
  set_up(tab, experiment)
  tab
}

pub fn let_gpu_draw(tab: BrowserTab, frame_rate: Int = 20) {
  tab.set_gpu_drawing(true)
  wait(2s / frame_rate)
  tab.set_gpu_drawing(false)
}

pub fn pixel_of(tab: BrowserTab, x: F64, y: F64) -> Pixel {
  box = tab.bounding_box(rings)
  scale = min(box.width, box.height) / 7.4
  (box.width / 2.0 + x * scale, box.height / 2.0 + y * scale)
}

pub fn color_at(tab: BrowserTab, x: F64, y: F64) -> TestColor {
  (left, top) = pixel_of(tab, x, y)
  tab.color_at(rings, left, top)
}

pub fn is_dark(color: TestColor) -> Bool { max(color.r, max(color.g, color.b)) < 60 }
pub fn is_icy(color: TestColor) -> Bool { color.b > 110 and color.b > color.r }
pub fn is_golden(color: TestColor) -> Bool { color.r > 140 and color.r > color.b + 30 }

// `down` runs from 0 at the top of the strip to 1 at its bottom.
pub fn strip_pixel(tab: BrowserTab, km: Int, down: F64) -> Pixel {
  box = tab.bounding_box(css("#record"))
  (box.width * F64(km - 60_000) / 168_000.0, box.height * down)
}

pub fn strip_color(tab: BrowserTab, km: Int, down: F64) -> TestColor {
  (left, top) = strip_pixel(tab, km, down)
  tab.color_at(css("#record"), left, top)
}

// The first moon that a tap on the tray adds is Pan, 2.2 radii out and at an angle of 3.5.
pub fn pixel_of_new_pan(tab: BrowserTab) -> Pixel { pixel_of(tab, -2.06, -0.77) }

// A moon is just above its name.
pub fn pixel_of_moon(tab: BrowserTab, name: Str) -> Pixel {
  (box, tag) = (tab.bounding_box(rings), tab.bounding_box(css(".name-tag", text: name)))
  (tag.x + tag.width / 2.0 - box.x, tag.y - 10.0 - box.y)
}

// Where the top middle of each moon's name is in the picture, however far the page has scrolled.
pub fn name_tags(tab: BrowserTab) -> List<Pixel> {
  box = tab.bounding_box(rings)
  tab.bounding_boxes(css(".name-tag")).map(tag => (tag.x + tag.width / 2.0 - box.x, tag.y - box.y))
}

// How far the second moon is to the right of the first in the picture, which grows with the zoom.
pub fn breadth(tab: BrowserTab) -> F64 {
  tags = name_tags(tab)
  tags[1].0 - tags[0].0
}

// The stops on Mass run from 0 to 22, with 0.002% at 6, 0.004% at 8 and 0.02% at 12.
pub fn mass_stop(tab: BrowserTab, stop: Int) -> Pixel {
  box = tab.bounding_box("Mass")
  (8.0 + (box.width - 16.0) * F64(stop) / 22.0, box.height / 2.0)
}

pub type Pointer = mouse | finger

pub fn press_on(tab: BrowserTab, pointer: Pointer, target: Str, at: Pixel) {
  if pointer is :finger { return tab.finger_down(target, at.0, at.1) }
  tab.point_at(target, at.0, at.1)
  tab.pointer_down()
}

pub fn go_to(tab: BrowserTab, pointer: Pointer, target: Str, at: Pixel) {
  match pointer {
    :finger => tab.finger_move(target, at.0, at.1)
    :mouse => tab.point_at(target, at.0, at.1)
  }
}

pub fn let_go(tab: BrowserTab, pointer: Pointer) {
  if pointer is :finger { tab.finger_up() } else { tab.pointer_up() }
}

pub fn tap_on(tab: BrowserTab, pointer: Pointer, target: Str, at: Pixel) {
  press_on(tab, pointer, target, at)
  let_go(tab, pointer)
}

pub fn drag_on(tab: BrowserTab, pointer: Pointer, target: Str, from: Pixel, to: Pixel) {
  press_on(tab, pointer, target, from)
  go_to(tab, pointer, target, to)
  let_go(tab, pointer)
}

// These two are the mouse's.
pub fn point_at(tab: BrowserTab, x: F64, y: F64) { go_to(tab, :mouse, rings, pixel_of(tab, x, y)) }
pub fn pick_up(tab: BrowserTab, button: Str) { press_on(tab, :mouse, button, (30.0, 30.0)) }

// The first sentence of the answer to a touch, which is empty if there's no answer.
pub fn headline(tab: BrowserTab) -> Text { only_text(tab, ".verdict strong") }

fn only_text(tab: BrowserTab, selector: Str) -> Text {
  [text] = tab.texts(css(selector)) else panic("there isn't just one {selector}")
  text
}

pub fn clock_of(tab: BrowserTab) -> Text { tab.texts(css("[role=timer]")).join("") }
pub fn speed_of(tab: BrowserTab) -> Text { tab.texts(css(".segmented [aria-pressed=true]"))[0] }

pub fn select(tab: BrowserTab, name: Str) { tab.click(css(".moon-list button", text: name)) }
pub fn listed(tab: BrowserTab) -> List<Text> { tab.texts(css(".moon-list button")) }

// The selected moon's name, mass and orbit.
pub fn selected(tab: BrowserTab) -> Text {
  tab.texts(css(".moon-list [aria-pressed=true], .editor label b")).join(", ")
}

// Selects each moon in turn.
pub fn every_moon(tab: BrowserTab) -> List<Text> {
  listed(tab).map(name => {
    select(tab, name)
    selected(tab)
  })
}

pub fn is_ridden(tab: BrowserTab) -> Bool { tab.attribute("Ride along", "aria-pressed") == "true" }

// The ice that the selected moon is said to have gathered.
pub fn gathered(tab: BrowserTab) -> Text { only_text(tab, ".editor p b") }

// In the rings, on moons, fallen, escaped and in all.
pub fn ledger_of(tab: BrowserTab) -> List<Int> {
  tab.texts(css(".ledger dd")).map(text => {
    chunks = text.replace(",", "").to_int() else panic("{text} isn't a number")
    if text != chunks.with_commas() { panic("{text} isn't written with commas") }
    chunks
  })
}

pub fn on_moons(tab: BrowserTab) -> Int { ledger_of(tab)[1] }

// Runs for this much of the rings' time, and then pauses.
pub fn run_for(tab: BrowserTab, time: Duration) {
  quickly = time.round_down(800ms)
  for (button, stretch) in [("16×", quickly / 16), ("1×", time - quickly)] {
    tab.click(button)
    wait(stretch)
  }

  tab.click("Pause")
}

// Asks about the lane that this distance is in.
pub fn answer_at(tab: BrowserTab, km: Int) -> Text {
  tab.type("Distance to ask about", "{km / 500 * 500 + 250}")
  tab.texts(css(".verdict"))[0]
}

// Visits each of the slider's stops, which ends at the present, and gives what each is called.
pub fn stops_of(tab: BrowserTab) -> List<Text> {
  tab.press_in("Look back", "home")
  var stops = List<Text>()
  while stops.last() != "Now" {
    stops.push(tab.attribute("Look back", "aria-valuetext") else "")
    tab.press("right")
  }

  stops
}

pub fn look_back_to(tab: BrowserTab, reading: Str) {
  tab.press_in("Look back", "home")
  for _ in 0..24 {
    if clock_of(tab) != reading { tab.press("right") }
  }

  expect clock_of(tab) == reading and tab.has_text(css(".past"), "This is the past")
}

// The figures, the moons' places, and pixels from all over the rings and the graph.
pub fn sight_of(tab: BrowserTab) -> (List<Text>, List<BoundingBox>, List<TestColor>) {
  let_gpu_draw(tab)
  words = tab.texts(css("[role=timer], .verdict, .editor b, .ledger dd"))
  ice = List.filled_by(
    24,
    k => color_at(tab, F64(k).cos() * (1.2 + 0.1 * F64(k)), F64(k).sin() * (1.2 + 0.1 * F64(k))),
  )
  graph = List.filled_by(12, k => strip_color(tab, 78_000 + 12_000 * k, 0.33))
  (words, tab.bounding_boxes(css(".name-tag")), ice + graph)
}
