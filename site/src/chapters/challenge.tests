import test_tabs { BrowserTab, css }
import ../page_helpers {
  attribute, build, button, control, curve, open_still, pick, set, settings, summary, verdict,
}
import ../rules/samples { cam_of }

with test_tabs

test "a stiff spring isn't enough, but longer strokes fill the order" {
  tab = open_still()
  expect tab.texts(css("#challenge .unmet")) == ["Never jumps", "Peak of 280 N or less"]
  set(tab, "challenge", "Spring stiffness", 16)
  expect tab.texts(css("#challenge .unmet")) == ["Peak of 280 N or less"]
    and verdict(tab, "challenge") == "Not yet"

  pick(tab, "challenge", :harmonic)
  set(tab, "challenge", "Rise", 120)
  set(tab, "challenge", "Spring stiffness", 6)
  expect tab.count(css("#challenge .met")) == 5 and verdict(tab, "challenge") == "Ship it!"

  // The rise starts with 60 N of spring, and 2 kg × π²/2 × 0.02 m × 30² = 177.7 N of inertia.
  expect tab.texts(css("#challenge .summary")) == ["stays on the cam", "peak: 238 N"]
  expect tab.value(control("reshaping", "Rise")) == "90"

  set(tab, "challenge", "Machine speed", 500)
  expect tab.texts(css("#challenge .unmet")) == ["600 rpm or more"]
  tab.click(button("challenge", "Start over"))
  expect settings(tab, "challenge") == "90°, 60°, 120°, 90°, 4 N/mm, 600 rpm, Cycloidal"
}

test "the figure opens on a jump of 11.3 mm, and its first mark comes at 317 rpm" {
  tab = open_still()
  expect summary(tab, "challenge", "height") == "jumps by 11.3 mm"
  set(tab, "challenge", "Machine speed", 316)
  expect summary(tab, "challenge", "height") == "stays on the cam"
    and tab.count(css("#challenge .lost")) == 0
  set(tab, "challenge", "Machine speed", 317)
  expect tab.count(css("#challenge .lost")) == 3
}

// With a 117° harmonic rise and 9 N/mm, the peak is 279.4 N at 604 rpm and 280.008 N at 605.
test "the checklist and the chart agree at the edge of the load limit" {
  tab = open_still()
  pick(tab, "challenge", :harmonic)
  set(tab, "challenge", "Rise", 117)
  set(tab, "challenge", "Spring stiffness", 9)
  set(tab, "challenge", "Machine speed", 604)
  expect summary(tab, "challenge", "force") == "peak: 280 N"
    and verdict(tab, "challenge") == "Ship it!"

  set(tab, "challenge", "Machine speed", 605)
  expect summary(tab, "challenge", "force") == "peak: 281 N"
    and verdict(tab, "challenge") == "Not yet"
  expect tab.texts(css("#challenge .unmet")) == ["Peak of 280 N or less"]
}

// A 30° cycloid at 800 rpm lets go at 15.03°, at 6.40 m/s with 20.0 mm of squeeze. On a 2 N/mm
// spring the follower is back down to 20 mm in 91.5 ms, which is 439.4° later. By then the return
// is dropping away faster than it can follow, so it falls for another 183.4°.
test "a landing in the next turn has its arrow, and the picture goes on to its flash" {
  tab = open_still()
  set(tab, "challenge", "Rise", 30)
  set(tab, "challenge", "Spring stiffness", 2)
  set(tab, "challenge", "Machine speed", 800)
  expect tab.count(css("#challenge .impact")) == 2
  for degrees in ["94.5", "278"] {
    expect tab.count(css("#challenge .impact-upward[aria-label='Impact at {degrees}°']")) == 1
  }

  expect tab.texts(css("#challenge .summary")) == ["jumps by 193.4 mm", "peak: impact"]
  expect tab.texts(css(".alarming")) == ["peak: impact"]
  expect tab.texts(css("#challenge .key-flight")) == ["The follower's flight, over 2 turns"]

  angle = control("challenge", "Cam angle")
  tab.type(angle, "360")
  expect tab.texts(css("#challenge .gap-size")) == ["131.6 mm of air"]
  expect tab.has_text(css("#challenge .bench-machine"), "Turn 2 of 2.")
  for (degrees, flashes) in [("95", 0), ("455", 1)] {
    tab.type(angle, degrees)
    expect tab.texts(css("#challenge .angle")) == ["95°"]
    expect attribute(tab, "#challenge .wheel", "transform") == "rotate(-95)"
    expect tab.count(css("#challenge .flash")) == flashes
  }

  // The second turn goes when the machine slows down, and comes back when it speeds up.
  set(tab, "challenge", "Machine speed", 10)
  expect tab.value(angle) == "95" and tab.count(css(".alarming")) == 0
  expect not tab.has_text(css("#challenge .bench-machine"), "Turn")
  set(tab, "challenge", "Machine speed", 800)
  expect tab.value(angle) == "455"
}

// The forces that the chart has at this angle, to the nearest newton.
fn forces_at(tab: BrowserTab, degrees: F64) -> List<Int> {
  curve(tab, "#challenge .chart-force")
    .filter(point => point.x == degrees)
    .map(point => point.y.round().to_int_clamped())
    .sorted()
}

test "the force chart has 0 N for a turn that's in the air, beside the other turn's force" {
  tab = open_still()
  build(tab, "challenge", Machine(cam_of(:ramp, 30, 299, 31), 800, 2))
  set(tab, "challenge", "Cam angle", 560)
  expect tab.texts(css("#challenge .gap-size")) == ["74.2 mm of air"]
  expect tab.count(css("#challenge .impact")) == 4
  for (direction, degrees) in [
    ("upward", "27"), ("downward", "30"), ("upward", "59.5"), ("downward", "329"),
  ] {
    expect tab.count(css("#challenge .impact-{direction}[aria-label='Impact at {degrees}°']")) == 1
  }

  expect forces_at(tab, 200.0) == [0, 60]
  expect forces_at(tab, 45.0) == [0, 0] and forces_at(tab, 345.0) == [0, 0]
}

test "a bounce of 19 turns is named in the legend, and copied whole" {
  tab = open_still()
  build(tab, "challenge", Machine(cam_of(:cycloidal, 30, 289, 40), 680, 2))
  expect summary(tab, "challenge", "height") == "jumps by 143.2 mm"
  expect tab.texts(css("#challenge .key-flight")) == ["The follower's flight, over 19 turns"]
  tab.click("Copy the numbers")
  expect tab.copied()?.lines().size == 1 + 6840
}
