import test_tabs { css }
import ./reading { button, control, open_still }

with test_tabs

test "a stiff spring isn't enough, but longer strokes fill the order" {
  tab = open_still()
  expect tab.texts(css(".unmet")) == ["Never jumps", "Peak of 280 N or less"]
  tab.type(control("challenge", "Spring stiffness"), "16")
  expect tab.texts(css(".unmet")) == ["Peak of 280 N or less"] and tab.is_visible("Not yet")

  tab.click(button("challenge", "Harmonic"))
  tab.type(control("challenge", "Rise"), "120")
  tab.type(control("challenge", "Spring stiffness"), "6")
  expect tab.count(css(".met")) == 5 and tab.is_visible("Ship it!")

  // The rise starts with 60 N of spring, and 2 kg × π²/2 × 0.02 m × 30² = 177.7 N of inertia.
  expect tab.texts(css("#challenge .summary")) == ["stays on the cam", "peak: 238 N"]
  expect tab.value(control("reshaping", "Rise")) == "90"

  tab.type(control("challenge", "Machine speed"), "500")
  expect tab.texts(css(".unmet")) == ["600 rpm or more"]
  tab.click("Start over")
  expect tab.texts(css("#challenge .slider b"))
    == ["90°", "60°", "120°", "90°", "4 N/mm", "600 rpm"]
}

// With a 117° harmonic rise and 9 N/mm, the peak is 279.4 N at 604 rpm and 280.008 N at 605.
test "the checklist and the chart agree at the edge of the load limit" {
  tab = open_still()
  tab.click(button("challenge", "Harmonic"))
  tab.type(control("challenge", "Rise"), "117")
  tab.type(control("challenge", "Spring stiffness"), "9")
  tab.type(control("challenge", "Machine speed"), "604")
  peak = css("#challenge .chart-force .summary")
  expect tab.texts(peak) == ["peak: 280 N"] and tab.is_visible("Ship it!")

  tab.type(control("challenge", "Machine speed"), "605")
  expect tab.texts(peak) == ["peak: 281 N"] and tab.is_visible("Not yet")
  expect tab.texts(css(".unmet")) == ["Peak of 280 N or less"]
}

test "a flight that outlasts the turn has no landing to point at, but is still flagged" {
  tab = open_still()
  tab.type(control("challenge", "Rise"), "30")
  tab.type(control("challenge", "Spring stiffness"), "2")
  tab.type(control("challenge", "Machine speed"), "800")
  expect tab.texts(css("#challenge .summary")) == ["never settles: turn 1 shown", "peak: impact"]
  expect tab.count(css("#challenge .impact")) == 0
  expect tab.texts(css(".alarming")) == ["peak: impact"]

  tab.type(control("challenge", "Machine speed"), "10")
  expect tab.count(css(".alarming")) == 0
}

// A 30° cycloid at 800 rpm lets go at 15.5°, at 6.38 m/s with 20.7 mm of squeeze. On a 2 N/mm
// spring the follower is back down to 20 mm in 91.4 ms, which is 438.8° later.
test "a landing in the next turn has its arrow" {
  tab = open_still()
  tab.type(control("challenge", "Rise"), "30")
  tab.type(control("challenge", "Spring stiffness"), "2")
  tab.type(control("challenge", "Machine speed"), "800")
  expect tab.count(css("#challenge .impact")) == 1
  expect tab.count(css("#challenge .impact-upward[aria-label='Impact at 94.5°']")) == 1
}
