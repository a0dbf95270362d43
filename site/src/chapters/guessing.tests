import test_tabs { BrowserTab, css }
import ./reading { attribute, button, control, curve, open_still, passes, points }

with test_tabs

// At 420 rpm a 90° parabola brakes with 2 kg × 1.28 m × 7² = 125.44 N, which is more than the
// spring's 120 N at the very top. So the whole second half of the rise needs a pull. The 120°
// return needs only 70.56 N, and the spring has at least 80 N for it.
test "contact is marked as lost just where the cam would have to pull" {
  tab = open_still()
  tab.click(css(".law-parabolic"))
  tab.type(control("guessing", "Machine speed"), "420")
  for chart in ["#guessing .chart-height", "#guessing .chart-force"] {
    expect attribute(tab, "{chart} .lost", "x") == "45"
    expect attribute(tab, "{chart} .lost", "width") == "45"
  }

  red_edge = points(tab, "#guessing .rig .lost").map(point => (point.x, point.y.abs()))
  expect red_edge.first() == (36.77, 36.77) and red_edge.last() == (62.0, 0.0)

  push = curve(tab, "#guessing .chart-force")
  expect passes(push, 22.5, 175.44) and passes(push, 300.0, 40.0)
  expect passes(curve(tab, "#guessing .chart-force", pen: "pull"), 45.0, -45.44)

  // It leaves at 1.12 m/s with 20 mm of squeeze, so it peaks at √(20² + 1120² / 2000) - 10 mm.
  flight = curve(tab, "#guessing .chart-height", pen: "flight")
  expect flight[0].x == 45.5 and passes(flight, 95.5, 22.05)
  expect tab.texts(css("#guessing .summary")) == ["jumps by 2.0 mm", "peak: impact"]
  expect attribute(tab, "#guessing .impact", "aria-label") == "Impact at 116°"
}
