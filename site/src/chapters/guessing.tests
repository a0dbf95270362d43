import test_tabs { BrowserTab, css, wait }
import ../page_helpers { attribute, control, curve, open_still, passes, points, set, verdict }

with test_tabs

// At 420 rpm a 90° parabola brakes with 2 kg × 1.28 m × 7² = 125.44 N, which is more than the
// spring's 120 N at the very top. So the whole second half of the rise needs a pull. The 120°
// return needs only 70.56 N, and the spring has at least 80 N for it.
test "contact is marked as lost just where the cam would have to pull" {
  tab = open_still()
  tab.click(css(".law-parabolic"))
  tab.click("Just show me")
  set(tab, "guessing", "Machine speed", 420)
  for chart in ["#guessing .chart-height", "#guessing .chart-force"] {
    expect attribute(tab, "{chart} .lost", "x") == "45"
    expect attribute(tab, "{chart} .lost", "width") == "45"
  }

  red_edge = points(tab, "#guessing .rig .lost").map(point => (point.x, point.y.abs()))
  expect red_edge.first() == (36.77, 36.77) and red_edge.last() == (62.0, 0.0)

  push = curve(tab, "#guessing .chart-force")
  expect passes(push, 22.5, 175.44) and passes(push, 300.0, 40.0)
  expect passes(curve(tab, "#guessing .chart-force", pen: "pull"), 45.0, -45.44)

  // It leaves at 1.12 m/s with 20 mm of squeeze, so it peaks at √(20² + 1120² / 2000) - 10 mm.
  flight = curve(tab, "#guessing .chart-height", pen: "flight")
  expect flight[0].x == 45.5 and passes(flight, 95.5, 22.05)
  expect tab.texts(css("#guessing .summary")) == ["jumps by 2.0 mm", "peak: impact"]
  expect attribute(tab, "#guessing .impact", "aria-label") == "Impact at 116°"
  set(tab, "guessing", "Cam angle", 96)
  expect attribute(tab, "#guessing .follower", "transform").starts_with("translate(0 -64.0")
  expect tab.texts(css("#guessing .gap-size")) == ["2.0 mm of air"]
}

const question = "At what speed will your follower leave the cam?"

// A 90° parabola jumps once 2 kg × 1.28 m × (rpm / 60)² passes 80 N, which is at 335.4 rpm.
test "the reader guesses, the machine runs up, and the answer is where the marks begin" {
  tab = open_still()
  tab.click(css(".law-parabolic"))
  expect verdict(tab, "guessing") == question
  tab.type("Your guess", "405")
  tab.double_click("Run it up")
  wait(1s)
  expect verdict(tab, "guessing") == "Still in contact…" and tab.count(css(".pin.answer")) == 0
  wait(4s)
  expect verdict(tab, "guessing") == "Contact fails at 336 rpm. Your guess of 405 was 69 too high."
  expect attribute(tab, ".pin.guess", "style").contains("50%")
  expect attribute(tab, ".pin.answer", "style").contains("41.3%")

  speed = control("guessing", "Machine speed")
  expect tab.value(speed) == "470"
  tab.type(speed, "335")
  expect tab.count(css("#guessing .lost")) == 0
  expect tab.texts(css("#guessing .summary")) == ["stays on the cam", "peak: 160 N"]
  tab.type(speed, "336")
  expect tab.count(css("#guessing .lost")) == 3

  tab.click("Guess again")
  expect verdict(tab, "guessing") == question and tab.count(css("#guessing .lost")) == 0
}

test "reshaping the cam in the middle of a run asks for a new guess" {
  tab = open_still()
  tab.click("Run it up")
  wait(500ms)
  set(tab, "reshaping", "Rise", 30)
  wait(5s)
  expect verdict(tab, "guessing") == question and tab.count(css("#guessing .lost")) == 0
}

test "taking the slider stops the run" {
  tab = open_still()
  tab.click("Just show me")
  set(tab, "guessing", "Machine speed", 200)
  wait(2s)
  expect tab.value(control("guessing", "Machine speed")) == "200"
  expect verdict(tab, "guessing") == "Contact fails at 317 rpm."
}

test "the guess is about the cam as the reader left it" {
  tab = open_still()
  set(tab, "reshaping", "Rise", 70)
  set(tab, "reshaping", "Rise", 45)
  wait(300ms)
  expect tab.has_text(css(".question"), "Cycloidal cam, rising in 45° and returning in 120°")
  tab.click("Just show me")
  wait(1s)
  expect verdict(tab, "guessing") == "Contact fails at 159 rpm."
}

// At 490 rpm the ramp lets go at 653 mm/s with 30 mm of squeeze. The follower is back in
// 2 × atan(653 / √2000 / 30) / √2000 = 20.3 ms, which is 59.6°, just as the hold ends.
test "a landing on a ramp's top corner shows both the blow and the second throw" {
  tab = open_still()
  tab.click(css(".law-ramp"))
  tab.click("Just show me")
  set(tab, "guessing", "Machine speed", 490)
  for direction in ["upward", "downward"] {
    expect tab.count(css("#guessing .impact-{direction}[aria-label='Impact at 150°']")) == 1
  }

  expect not curve(tab, "#guessing .chart-force").any(point => point.x == 150.0)
  set(tab, "guessing", "Cam angle", 149)
  expect tab.count(css("#guessing .flash")) == 0
  set(tab, "guessing", "Cam angle", 150)
  expect attribute(tab, "#guessing .flash", "opacity") == "1"
}

test "a ramp's marks have no width, and are still drawn at its two top corners" {
  tab = open_still()
  tab.click(css(".law-ramp"))
  for edges in ["M90,0V100M90,0V100", "M150,0V100M150,0V100"] {
    expect tab.count(css("#guessing .lost-edges[d='{edges}']")) == 2
  }

  // The corners are 62 mm from the shaft, at three o'clock and five o'clock.
  for dot in ["M62.00,", "M31.00,53.69L31.00,53.69"] {
    expect tab.count(css("#guessing .rig .lost[d^='{dot}']")) == 1
  }

  expect tab.count(css("#guessing .lost-edges")) == 4
  expect tab.count(css("#guessing .rig .lost")) == 2
}
