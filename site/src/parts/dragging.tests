import test_tabs { BoundingBox, BrowserTab, css }
import ../page_helpers { curve, open_still, open_touch_screen, passes, phases, points, retime }
import ../rules/samples { timing_of }

with test_tabs

fn dial() -> Text { css(".dial") }

// A point on the dial at this angle, in pixels from its corner.
fn on_dial(tab: BrowserTab, degrees: F64) -> (F64, F64) {
  half = tab.bounding_box(dial()).width / 2.0
  (half + 160.0 * degrees.to_radians().sin(), half - 160.0 * degrees.to_radians().cos())
}

fn swing_to(tab: BrowserTab, degrees: F64) {
  (x, y) = on_dial(tab, degrees)
  tab.point_at(dial(), x, y)
}

fn take_knob(tab: BrowserTab, selector: Str) {
  tab.hover(css(selector))
  tab.pointer_down()
}

test "dragging the rise redraws the cam and both charts before it's let go" {
  tab = open_still()
  take_knob(tab, ".dial .knob.phase-rise")
  swing_to(tab, 60.0)
  expect phases(tab, "reshaping") == ["60°", "60°", "120°", "120°"]
  expect tab.texts(css(".dial text")) == phases(tab, "reshaping")
  half_way = points(tab, ".dial .cam")[60]
  expect half_way.x.hypot(half_way.y).is_near(52.0, 0.01)
  expect passes(curve(tab, "#reshaping .chart-speed"), 30.0, 240.0)
  expect passes(curve(tab, "#reshaping .chart-acceleration"), 45.0, -4.52)

  tab.pointer_up()
  swing_to(tab, 100.0)
  expect phases(tab, "reshaping")[0] == "60°"
}

test "a knob that's dragged past the top stays at its limit" {
  tab = open_still()
  take_knob(tab, ".dial .knob.phase-rise")
  for degrees in [40.0, 5.0, 340.0] { swing_to(tab, degrees) }
  tab.pointer_up()
  expect phases(tab, "reshaping") == ["30°", "60°", "120°", "150°"]

  take_knob(tab, ".dial .knob.phase-fall")
  for degrees in [300.0, 355.0, 20.0] { swing_to(tab, degrees) }
  expect phases(tab, "reshaping") == ["30°", "60°", "270°", "0°"]
}

test "on the charts, squeezed phases spring back, and a hold of nothing can be opened again" {
  tab = open_still()
  track = css("#reshaping .knobs")
  width = tab.bounding_box(track).width
  take_knob(tab, "#reshaping .knobs .phase-rise")
  tab.point_at(track, width + 20.0, 10.0)
  expect phases(tab, "reshaping") == ["330°", "0°", "30°", "0°"]
  tab.point_at(track, width / 3.0, 10.0)
  tab.pointer_up()
  expect phases(tab, "reshaping") == ["120°", "60°", "120°", "60°"]

  for (x, hold) in [(0.0, "0°"), (width / 2.0, "60°")] {
    take_knob(tab, "#reshaping .knobs .phase-hold")
    tab.point_at(track, x, 10.0)
    tab.pointer_up()
    expect phases(tab, "reshaping")[..2] == ["120°", hold]
  }
}

test "a touch that's interrupted puts the timing back" {
  tab = open_touch_screen(1280, 800)
  tab.finger_down(css(".dial .knob.phase-rise"), 16.0, 16.0)
  (x, y) = on_dial(tab, 45.0)
  tab.finger_move(dial(), x, y)
  expect phases(tab, "reshaping")[0] == "45°"
  tab.cancel_touch()
  expect phases(tab, "reshaping") == ["90°", "60°", "120°", "90°"]
}

// A knob is round, and has a ring of 3 pixels that hides what's behind it too.
fn covers(knob: BoundingBox, name: BoundingBox) -> Bool {
  (x, y) = (knob.x + knob.width / 2.0, knob.y + knob.height / 2.0)
  (across, down) =
    (x - x.clamp(name.x, name.x + name.width), y - y.clamp(name.y, name.y + name.height))
  across.hypot(down) < knob.width / 2.0 + 3.0
}

fn covered_names(tab: BrowserTab) -> Int {
  knobs = tab.bounding_boxes(css("#reshaping .knob"))
  tab.bounding_boxes(css("#reshaping .phase-bar span"))
    .count(name => knobs.any(knob => covers(knob, name)))
}

test "on a phone, the hold's knob doesn't cover its name" {
  tab = open_still()
  tab.resize(390, 800)
  expect covered_names(tab) == 0
  for name in ["Rise", "Return", "Rest"] {
    expect tab.texts(css("#reshaping .phase-bar span")).has(name)
  }
}

// As the window widens, each phase passes the size at which its name first has room.
test "no knob covers a name at any width, and a wide figure has all four" {
  set_time_limit(120s)
  tab = open_still()
  (rise, hold, fall) = each((90, 60, 120), (55, 55, 70), (60, 0, 245))
  retime(tab, "reshaping", timing_of(rise, hold, fall))
  for width in List.filled_by(20, i => 340 + 8 * i) + [600, 801, 1280] {
    tab.resize(width, 800)
    expect covered_names(tab) == 0
  }

  expect tab.texts(css("#reshaping .phase-bar span")).size == if hold == 0 { 3 } else { 4 }
}
