import test_tabs { css, wait }
import ./reading { attribute, control, curve, open_still, passes }

with test_tabs

test "the figure waits for the guess's answer, and then opens with the follower jumping" {
  tab = open_still()
  tab.click("Run it up")
  wait(1s)
  expect tab.count(css(".amount")) == 0
  wait(2s)
  expect tab.texts(css(".amount")) == ["317 rpm", "120 N"]
  expect tab.count(css("#stiffening .rig .lost")) == 2
}

test "four times the spring buys twice the speed, for four times the load" {
  tab = open_still()
  tab.click(css(".law-parabolic"))
  tab.click("Show it anyway")
  tab.type(control("stiffening", "Machine speed"), "375")
  tab.type(control("stiffening", "Spring stiffness"), "16")
  expect tab.texts(css(".amount")) == ["671 rpm 2× the first 336", "480 N 4× the first 120"]
  expect attribute(tab, ".gain .bar span", "style").contains("33.3%")
  expect attribute(tab, ".cost .bar span", "style").contains("66.7%")
  expect tab.texts(css("#stiffening .summary")) == ["stays on the cam", "peak: 480 N"]
  expect tab.count(css("#stiffening .lost")) == 0

  // A quarter of the way through the rise, the squeeze is 12.5 mm and the inertia is 100 N.
  expect passes(curve(tab, "#stiffening .chart-force"), 22.5, 300.0)
  expect passes(curve(tab, "#stiffening .chart-force", pen: "ghost"), 22.5, 150.0)
  expect passes(curve(tab, "#stiffening .chart-force", pen: "ghost"), 45.0, -20.0)
}

test "no spring cures a ramp" {
  tab = open_still()
  tab.click(css(".law-ramp"))
  tab.click("Show it anyway")
  tab.type(control("stiffening", "Spring stiffness"), "24")
  tab.type(control("stiffening", "Machine speed"), "10")
  expect tab.texts(css(".gain .amount")) == ["any speed No spring can cure an impact."]
  expect tab.texts(css("#stiffening .summary")) == ["jumps by under 0.1 mm", "peak: impact"]
}

test "a jump speed that the machine can't reach isn't given a number" {
  tab = open_still()
  tab.click(css(".law-harmonic"))
  tab.click("Show it anyway")
  tab.type(control("stiffening", "Spring stiffness"), "24")
  expect tab.texts(css(".gain .amount")) == ["over 800 rpm That's the machine's limit."]
}
