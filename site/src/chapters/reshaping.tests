import test_tabs { BrowserTab, css }
import ../rules/samples { AnyCam }
import ../page_helpers { attribute, control, curve, open_still, passes, phases, pick, set }

with test_tabs

// A cycloid that lifts h in time t peaks at a speed of 2h/t and an acceleration of 2πh/t².
test "the charts show the first cam's lift, speed and acceleration" {
  tab = open_still()
  expect tab.texts(css("#reshaping .summary"))
    == ["always 20 mm", "peak 160 mm/s", "peak 2.01 m/s²"]
  lift = curve(tab, "#reshaping .chart-lift")
  expect passes(lift, 45.0, 10.0) and passes(lift, 150.0, 20.0) and passes(lift, 270.0, 0.0)
  speed = curve(tab, "#reshaping .chart-speed")
  expect passes(speed, 45.0, 160.0) and passes(speed, 210.0, -120.0)
  acceleration = curve(tab, "#reshaping .chart-acceleration")
  expect passes(acceleration, 22.5, 2.01) and passes(acceleration, 180.0, -1.13)
}

test "halving the rise doubles the speed and quadruples the acceleration, until it's reset" {
  tab = open_still()
  set(tab, "reshaping", "Rise", 45)
  expect phases(tab, "reshaping") == ["45°", "60°", "120°", "135°"]
  expect passes(curve(tab, "#reshaping .chart-speed"), 22.5, 320.0)
  expect passes(curve(tab, "#reshaping .chart-speed", pen: "ghost"), 45.0, 160.0)
  expect passes(curve(tab, "#reshaping .chart-acceleration"), 11.0, 8.04)
  expect tab.texts(css("#reshaping .finding"))
    == ["Your 45° rise has 2× the speed of a 90° one, and 4× the acceleration."]

  tab.click("Reset the timing")
  expect phases(tab, "reshaping") == ["90°", "60°", "120°", "90°"]
  set(tab, "reshaping", "Hold", 0)
  expect phases(tab, "reshaping") == ["90°", "0°", "120°", "150°"]
}

test "a slide that goes too far and comes back leaves the other phases as they were" {
  tab = open_still()
  rise = control("reshaping", "Rise")
  box = tab.bounding_box(rise)
  tab.point_at(rise, box.width - 2.0, box.height / 2.0)
  tab.pointer_down()
  expect phases(tab, "reshaping") == ["330°", "0°", "30°", "0°"]
  tab.point_at(rise, 1.0, box.height / 2.0)
  tab.pointer_up()
  expect phases(tab, "reshaping") == ["30°", "60°", "120°", "150°"]
}

test "a ramp's corners are flagged as impacts, and given no acceleration" {
  tab = open_still()
  expect tab.count(css("#reshaping .impact")) == 0
  tab.click(css(".law-ramp"))
  chart = "#reshaping .chart-acceleration"
  expect tab.texts(css("{chart} .summary")) == ["impact: no finite peak"]
  expect tab.count(css("{chart} .impact")) == 4 and tab.count(css("{chart} .alarming")) == 1

  line = curve(tab, chart)
  frame = tab.bounding_box(css("{chart} svg"))
  for (degrees, direction) in [
    (0, "upward"), (90, "downward"), (150, "downward"), (270, "upward"),
  ] {
    expect not line.any(point => point.x == F64(degrees))
    arrow = tab.bounding_box(css("{chart} .impact-{direction}[aria-label='Impact at {degrees}°']"))
    expect ((arrow.x + 1.0 - frame.x) / frame.width * 360.0).is_near(F64(degrees), 0.5)
  }

  pick(tab, "reshaping", :parabolic)
  expect tab.count(css("#reshaping .impact")) == 0
  expect tab.texts(css("{chart} .summary")) == ["peak 1.28 m/s²"]
  expect tab.is_checked(control("laws", "Parabolic"))
}

test "each nudge of a slider starts from the timing as it is now" {
  tab = open_still()
  for label in ["Rise", "Hold", "Return"] { tab.press_in(control("reshaping", label), "right") }
  expect phases(tab, "reshaping") == ["91°", "61°", "121°", "87°"]
}

test "the dial, its knob, the shading and the playhead all agree about angles" {
  tab = open_still()
  set(tab, "reshaping", "Cam angle", 45)
  expect attribute(tab, ".dial .tip", "transform") == "rotate(45) translate(0 -52)"
  expect attribute(tab, "#reshaping .playhead", "style").contains("12.5%")
  expect attribute(tab, ".chart-lift .wash.phase-fall", "x") == "150"
  expect attribute(tab, ".chart-lift .wash.phase-fall", "width") == "120"

  // A 90° rise ends at three o'clock.
  (dial, knob) = (tab.bounding_box(css(".dial")), tab.bounding_box(css(".dial .knob.phase-rise")))
  expect knob.x > dial.x + 0.85 * dial.width
  expect (knob.y + knob.height / 2.0).is_near(dial.y + dial.height / 2.0, 1.0)
}

const ramp_finding = "A ramp has an impact at each corner, however long you make its rise."

test "the sentence about a ramp doesn't put its impacts at the rise's angle" {
  tab = open_still()
  pick(tab, "reshaping", :ramp)
  set(tab, "reshaping", "Rise", 60)
  expect tab.texts(css("#reshaping .finding")) == [ramp_finding]
}

test "no timing changes what's said of a ramp" (drawn: AnyCam) {
  expect finding(Cam { ..drawn.cam(), law: :ramp }) == ramp_finding
}
