import test_tabs { BrowserTab, css, wait }
import ../page_helpers {
  attribute, column, curve, open_still, passes, run_up, set, settings, summary, verdict,
}

with test_tabs

test "the figure waits for the guess's answer, and then opens with the follower jumping" {
  tab = open_still()
  tab.click("Run it up")
  wait(1s)
  expect tab.count(css(".amount")) == 0
  wait(2s)
  expect tab.texts(css(".amount")) == ["317 rpm", "120 N"]
  expect tab.count(css("#stiffening .rig .lost")) == 2
}

test "four times the spring buys twice the speed, for four times the load" {
  tab = open_still()
  tab.click(css(".law-parabolic"))
  tab.click("Show it anyway")
  set(tab, "stiffening", "Machine speed", 375)
  set(tab, "stiffening", "Spring stiffness", 16)
  expect tab.texts(css(".amount")) == ["671 rpm 2× the first 336", "480 N 4× the first 120"]
  expect attribute(tab, ".gain .bar span", "style").contains("33.3%")
  expect attribute(tab, ".cost .bar span", "style").contains("66.7%")
  expect tab.texts(css("#stiffening .summary")) == ["stays on the cam", "peak: 480 N"]
  expect tab.count(css("#stiffening .lost")) == 0

  // A quarter of the way through the rise, the squeeze is 12.5 mm and the inertia is 100 N.
  expect passes(curve(tab, "#stiffening .chart-force"), 22.5, 300.0)
  expect passes(curve(tab, "#stiffening .chart-force", pen: "ghost"), 22.5, 150.0)
  expect passes(curve(tab, "#stiffening .chart-force", pen: "ghost"), 45.0, -20.0)
}

test "no spring cures a ramp" {
  tab = open_still()
  tab.click(css(".law-ramp"))
  tab.click("Show it anyway")
  set(tab, "stiffening", "Spring stiffness", 24)
  set(tab, "stiffening", "Machine speed", 10)
  expect tab.texts(css(".gain .amount")) == ["any speed No spring can cure an impact."]
  expect tab.texts(css("#stiffening .summary")) == ["jumps by under 0.1 mm", "peak: impact"]
}

test "a jump speed that the machine can't reach isn't given a number" {
  tab = open_still()
  tab.click(css(".law-harmonic"))
  tab.click("Show it anyway")
  set(tab, "stiffening", "Spring stiffness", 24)
  expect tab.texts(css(".gain .amount")) == ["over 800 rpm That's the machine's limit."]
}

fn are_hidden(tab: BrowserTab) -> Bool {
  tab.count(css("#stiffening figure")) == 0
    and column(tab, 4) == List<Text>.filled(5, "Guess first")
}

test "a reshaped cam's speeds wait for its own answer, and the spring and speed are kept" {
  tab = open_still()
  run_up(tab)
  expect tab.has_text(css(".verdict"), "Contact fails at 317 rpm.")
  set(tab, "stiffening", "Spring stiffness", 16)
  set(tab, "stiffening", "Machine speed", 400)

  set(tab, "reshaping", "Rise", 45)
  wait(300ms)
  expect are_hidden(tab)
  tab.click("Run it up")
  wait(600ms)
  expect tab.is_visible("Still in contact…") and are_hidden(tab)

  wait(200ms)
  expect tab.has_text(css(".verdict"), "Contact fails at 159 rpm.")
  expect column(tab, 4) == ["any speed", "168 rpm", "185 rpm", "167 rpm", "159 rpm"]
  expect settings(tab, "stiffening") == "16 N/mm, 400 rpm"
  expect tab.texts(css(".gain .amount")) == ["317 rpm 1.99× the first 159"]
}

test "being shown the answer counts for only that round" {
  tab = open_still()
  tab.click("Just show me")
  wait(5s)
  expect tab.texts(css(".gain .amount")) == ["317 rpm"] and column(tab, 4)[4] == "317 rpm"
  tab.click("Guess again")
  expect are_hidden(tab)
}

test "showing it anyway lasts for the whole visit" {
  tab = open_still()
  tab.click("Show it anyway")
  set(tab, "reshaping", "Rise", 60)
  wait(300ms)
  for (press, pause) in [("", 0s), ("Run it up", 300ms), ("", 3s), ("Guess again", 0s)] {
    if press != "" { tab.click(press) }
    wait(pause)
    expect tab.texts(css(".gain .amount")) == ["212 rpm"]
    expect column(tab, 4) == ["any speed", "224 rpm", "247 rpm", "223 rpm", "212 rpm"]
  }
}

test "a cam that's changed back has its verdict and its speeds again, with no new guess" {
  tab = open_still()
  set(tab, "guessing", "Your guess", 300)
  run_up(tab)
  answer =
    "Contact fails at 317 rpm. Your guess of 300 was 17 too low, which is within 10%. Good eye."
  expect verdict(tab, "guessing") == answer

  set(tab, "reshaping", "Rise", 45)
  wait(300ms)
  expect verdict(tab, "guessing") == "At what speed will your follower leave the cam?"
  expect are_hidden(tab)

  set(tab, "reshaping", "Rise", 90)
  wait(300ms)
  expect verdict(tab, "guessing") == answer and tab.texts(css(".amount")) == ["317 rpm", "120 N"]
  expect column(tab, 4) == ["any speed", "336 rpm", "370 rpm", "334 rpm", "317 rpm"]
}

test "a softer spring gives up speed and load, and throws the follower higher" {
  tab = open_still()
  tab.click("Show it anyway")
  set(tab, "stiffening", "Spring stiffness", 2)
  expect settings(tab, "stiffening") == "2 N/mm, 443 rpm"
  expect tab.texts(css(".amount")) == ["224 rpm 0.71× the first 317", "60 N 0.5× the first 120"]
  expect summary(tab, "stiffening", "height") == "jumps by 12.7 mm"
}
