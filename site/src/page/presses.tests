import math { tau }
import random { Rng }
import test_tabs { BrowserTab, css }
import ../scenes { Scene }
import ../visitor {
  Pixel, Pointer, breadth, clock_of, drag_on, every_moon, go_to, headline, let_go, look_back_to,
  name_tags, open_at_the_start, open_phone, pixel_of, pixel_of_moon, point_at, press_on, rings,
  run_for, select, selected, tap_on,
}

with test_tabs

// Where a moon's center is in the picture, this long after the start.
fn center_of(tab: BrowserTab, moon: Moon, time: Duration = 0s) -> Pixel {
  radii = F64(moon.orbit) / 60_000.0
  angle = moon.angle + 2.5 * time.float_seconds() / (radii * radii.sqrt())
  pixel_of(tab, radii * angle.cos(), radii * angle.sin())
}

// The answer's headline, and the moon that's selected.
fn told(tab: BrowserTab) -> List<Text> {
  tab.texts(css(".verdict strong, .moon-list [aria-pressed=true]"))
}

test "a tap or a click on or near a moon selects it and is answered, in the past too" {
  set_time_limit(32m)
  tab = open_at_the_start("Herd a band", is_on_phone: true)
  run_for(tab, 1m)
  expect clock_of(tab) == "1:00"
  (prometheus, pandora) = (Scene.shepherds.moons()[0], Scene.shepherds.moons()[1])
  far_from_both = center_of(tab, Moon { ..prometheus, angle: prometheus.angle + 1.5 }, 1m)

  // Along Pandora's orbit, 17 pixels are 0.13 radians.
  beside = center_of(tab, Moon { ..pandora, angle: pandora.angle + 0.13 }, 1m)
  on_it = center_of(tab, pandora, 1m)
  for (at, pointer) in [(beside, Pointer.finger), (on_it, Pointer.finger), (on_it, Pointer.mouse)] {
    select(tab, "Prometheus")
    tap_on(tab, :finger, rings, far_from_both)
    expect told(tab) == ["Probably Prometheus.", "Prometheus"]
    tap_on(tab, pointer, rings, at)
    expect told(tab) == ["Probably Pandora.", "Pandora"]
  }

  look_back_to(tab, "0:00")
  tap_on(tab, :finger, rings, center_of(tab, prometheus))
  expect told(tab) == ["No gap here.", "Prometheus"] and asked_km(tab).is_near(119_000.0, 100.0)
}

test "a finger that slips six pixels beside a moon is a tap, and one that goes twenty is a drag" {
  set_time_limit(8m)
  tab = open_at_the_start("A family", is_on_phone: true)
  select(tab, "Mimas")
  (x, y) = center_of(tab, Scene.family.moons()[0])
  drag_on(tab, :finger, rings, (x - 10.0, y), (x - 16.0, y))
  expect selected(tab) == "Pan, 0.0003% of the planet, 95,000 km"
  expect told(tab) == ["No gap here.", "Pan"] and tab.is_disabled("Undo")

  // That's 30 pixels from where it was, or 127,600 km from the planet's center.
  select(tab, "Mimas")
  drag_on(tab, :finger, rings, (x - 10.0, y), (x - 30.0, y))
  expect told(tab)[1] == "Pan"
  expect tab.value("Orbit").to_int() is some(km) and (km - 127_600).abs() <= 300
  tab.click("Undo")
  expect tab.value("Orbit") == "95000" and tab.is_disabled("Undo")
}

test "a finger that slips ten pixels on the tray still adds a moon" {
  set_time_limit(8m)
  tab = open_phone()
  tab.click("Pause")
  drag_on(tab, :finger, "Small moon", (30.0, 20.0), (40.0, 20.0))
  expect selected(tab) == "Pan, 0.002% of the planet, 132,000 km"
}

// Half of these places are within 16 pixels of a moon's center, and a quarter at the picture's
// edge.
fn any_place(tab: BrowserTab, edit luck: Rng) -> (Pixel, Moon?) {
  moons = Scene.family.moons()
  if luck.chance(0.5) {
    moon = moons[luck.below(moons.size)]
    ((x, y), angle, away) = (center_of(tab, moon), tau * luck.float(), 16.0 * luck.float())
    return (((x + away * angle.cos()).round(), (y + away * angle.sin()).round()), moon)
  }

  // No moon is near this line, from beside the planet to the bottom edge.
  ((150.0, if luck.chance(0.5) { 388.0 } else { F64(luck.between(200, 380)) }), none)
}

// The distance that was last asked about. Any that's inside the planet reads as 60,250 km.
fn asked_km(tab: BrowserTab) -> F64 {
  words = tab.attribute("Distance to ask about", "aria-valuetext") else ""
  words.replace(",", "").replace(" km", "").to_float() else panic("no distance is given")
}

test "any tap is answered for its place, selects any moon that's near, and moves nothing" {
  set_time_limit(16m)
  tab = open_at_the_start("A family", is_on_phone: true)
  (tags, (middle_x, middle_y)) = (name_tags(tab), pixel_of(tab, 0.0, 0.0))
  km_per_pixel = 60_000.0 / (pixel_of(tab, 1.0, 0.0).0 - middle_x)
  var luck = random.new(1), chosen = "Pan"
  for round in 0..30 {
    if round == 20 { look_back_to(tab, "0:00") }
    ((x, y), near) = any_place(tab, edit luck)
    (is_finger, has_company) = (luck.chance(0.6), luck.chance(0.3))

    // A mouse may slip five pixels by a moon, and four anywhere else.
    allowance = if is_finger { 10.0 } else if near is none { 4.0 } else { 5.0 }
    slipped = if luck.chance(0.5) { allowance } else { (allowance * luck.float()).floor() }
    (across, down) = [(0.0, 1.0), (0.0, 1.0), (0.0, -1.0), (1.0, 0.0), (-1.0, 0.0)][luck.below(5)]
    (end_x, end_y) = (x + slipped * across, y + slipped * down)

    // The company is a mouse or a finger that rests on the planet meanwhile.
    (pointer, company): (Pointer, Pointer) = if is_finger {
      (:finger, :mouse)
    } else {
      (:mouse, :finger)
    }

    if is_finger { point_at(tab, 0.0, 0.0) }
    if has_company { press_on(tab, company, rings, (middle_x, middle_y)) }
    drag_on(tab, pointer, rings, (x, y), (end_x, end_y))

    km = (end_x - middle_x).hypot(end_y - middle_y) * km_per_pixel
    chosen = near?.name.title else chosen
    expect asked_km(tab).is_near(max(km, 60_250.0), 100.0) and told(tab) == ["No gap here.", chosen]
    expect name_tags(tab) == tags and tab.is_disabled("Undo")
    if has_company { let_go(tab, company) }
  }
}

test "a pinch that starts beside a moon only zooms, whichever finger lands first" {
  set_time_limit(8m)
  tab = open_at_the_start("A family", is_on_phone: true)
  (moons, before) = (every_moon(tab), breadth(tab))
  (x, y) = center_of(tab, Scene.family.moons()[0])
  for finger in each([1, 2], [2, 1]) {
    tab.finger_down(rings, if finger == 1 { x - 15.0 } else { x + 65.0 }, y, finger: finger)
  }

  tab.finger_move(rings, x - 55.0, y, finger: 1)
  tab.finger_move(rings, x + 105.0, y, finger: 2)
  for finger in [1, 2] { tab.finger_up(finger: finger) }
  expect told(tab) == ["", "Mimas"] and tab.is_disabled("Undo")
  expect breadth(tab).is_near(2.0 * before, 0.5) and every_moon(tab) == moons
}

test "once a moon is being dragged, another finger asks or pans, even from beside another moon" {
  set_time_limit(8m)
  tab = open_at_the_start("A family", is_on_phone: true)
  (pan, atlas) = (center_of(tab, Scene.family.moons()[0]), center_of(tab, Scene.family.moons()[2]))
  tab.finger_down(rings, pan.0, pan.1, finger: 2)
  tab.finger_move(rings, 45.0, 195.0, finger: 2)
  tap_on(tab, :finger, rings, atlas)
  expect told(tab) == ["No gap here.", "Atlas"] and asked_km(tab).is_near(139_000.0, 100.0)

  // The planet is then 170 pixels from Pan, which is 193,500 km.
  drag_on(tab, :finger, rings, atlas, (atlas.0 + 20.0, atlas.1))
  tab.finger_up(finger: 2)
  expect selected(tab) == "Pan, 0.0003% of the planet, 193,500 km"
  tab.click("Undo")
  expect tab.value("Orbit") == "95000" and tab.is_disabled("Undo")
}

// A place that's 30 pixels farther from `other`, or as far as the picture goes.
fn away_from(other: Pixel, at: Pixel) -> Pixel {
  share = 30.0 / distance(at, other)
  further = [at.0 + share * (at.0 - other.0), at.1 + share * (at.1 - other.1)]
  (further[0].round().clamp(2.0, 388.0), further[1].round().clamp(2.0, 388.0))
}

fn distance(a: Pixel, b: Pixel) -> F64 { (a.0 - b.0).hypot(a.1 - b.1) }

test "two fingers zoom wherever they land, and neither moves a moon or is a tap" {
  set_time_limit(16m)
  tab = open_at_the_start("A family", is_on_phone: true)
  var luck = random.new(2)
  for round in 0..12 {
    if round == 9 { look_back_to(tab, "0:00") }
    (first, near) = any_place(tab, edit luck)
    var second = first
    while distance(first, second) < 40.0 { second = any_place(tab, edit luck).0 }

    // The first finger wanders while it's alone, as far as it can without dragging a moon.
    wander = if near is none or round >= 9 { 25.0 } else { 10.0 }
    tab.finger_down(rings, first.0, first.1)
    if luck.chance(0.5) {
      for up in [wander, 0.0] { tab.finger_move(rings, first.0, first.1 - up) }
    }

    // They spread and come back, unless they lift without moving.
    tab.finger_down(rings, second.0, second.1, finger: 2)
    before = breadth(tab)
    moves = [(away_from(second, first), away_from(first, second)), (first, second)]
    for (a, b) in moves[..if luck.chance(0.75) { 2 } else { 0 }] {
      tab.finger_move(rings, a.0, a.1)
      tab.finger_move(rings, b.0, b.1, finger: 2)
      expect breadth(tab).is_near(before * distance(a, b) / distance(first, second), 0.5)
    }

    for finger in luck.sample([1, 2], 2) { tab.finger_up(finger: finger) }
    expect told(tab) == ["", "Pan"] and tab.is_disabled("Undo")
  }
}

// Whether every moon is drawn this many pixels to the right of where it was.
fn has_panned(tab: BrowserTab, before: [Pixel], pixels: F64) -> Bool {
  now = name_tags(tab)
  now.size == before.size
    and List
      .filled_by(now.size, at => distance(now[at], (before[at].0 + pixels, before[at].1)))
      .all(miss => miss < 0.1)
}

test "a drag of a moon that the browser cancels changes nothing, and frees the hand" {
  set_time_limit(8m)
  tab = open_at_the_start("A family", is_on_phone: true)
  (tags, (x, y)) = (name_tags(tab), center_of(tab, Scene.family.moons()[0]))
  press_on(tab, :finger, rings, (x, y))
  go_to(tab, :finger, rings, (x - 60.0, y))
  expect name_tags(tab) != tags
  tab.cancel_touch()
  expect name_tags(tab) == tags and selected(tab) == "Pan, 0.0003% of the planet, 95,000 km"
  expect headline(tab) == "" and tab.is_disabled("Undo")
  tab.click("Small moon")
  expect selected(tab) == "Prometheus, 0.002% of the planet, 132,000 km"
}

test "the finger that's left of a pinch pans, though it landed on a moon" {
  set_time_limit(8m)
  tab = open_at_the_start("A family", is_on_phone: true)
  (tags, (x, y)) = (name_tags(tab), center_of(tab, Scene.family.moons()[0]))
  press_on(tab, :finger, rings, (x, y))
  tab.finger_down(rings, x + 65.0, y, finger: 2)
  tab.finger_up(finger: 2)
  go_to(tab, :finger, rings, (x - 40.0, y))
  let_go(tab, :finger)
  expect has_panned(tab, tags, -40.0) and selected(tab) == "Pan, 0.0003% of the planet, 95,000 km"
  expect headline(tab) == "" and tab.is_disabled("Undo")
}

test "one pixel more than a tap may slip is a drag or a pan, and asks nothing" {
  set_time_limit(8m)
  tab = open_at_the_start("A family", is_on_phone: true)
  (tags, (x, y)) = (name_tags(tab), center_of(tab, Scene.family.moons()[0]))
  for (pointer, pixels, orbit) in [(Pointer.finger, 11.0, 106_800), (Pointer.mouse, 6.0, 101_400)] {
    drag_on(tab, pointer, rings, (x, y), (x - pixels, y))
    expect tab.value("Orbit").to_int() is some(km) and (km - orbit).abs() <= 200
    expect told(tab) == ["", "Pan"]
    tab.click("Undo")
  }

  drag_on(tab, :mouse, rings, (20.0, 20.0), (25.0, 20.0))
  expect has_panned(tab, tags, 5.0) and headline(tab) == "" and tab.is_disabled("Undo")
}

test "a drag from a moon in the past only selects it" {
  set_time_limit(8m)
  tab = open_at_the_start("A family", is_on_phone: true)
  look_back_to(tab, "0:00")
  tags = name_tags(tab)
  for (pointer, name) in [(Pointer.finger, "Atlas"), (Pointer.mouse, "Mimas")] {
    (x, y) = pixel_of_moon(tab, name)
    drag_on(tab, pointer, rings, (x, y), (x + 40.0, y))
    expect told(tab) == ["", name] and name_tags(tab) == tags
  }
}
