import test_tabs { css, open_tab, wait }
import ../page_helpers { attribute, control, open_still, points, set }

with test_tabs

test "the two cams have the same outline, and only the fast one throws its follower" {
  tab = open_still()
  expect points(tab, "#slow .cam") == points(tab, "#fast .cam")
  expect attribute(tab, "#slow .follower", "transform") == "translate(0 -62)"
  expect tab.count(css("#slow .lost")) == 0 and tab.count(css("#slow .gap-size")) == 0
  expect tab.count(css("#fast .lost")) == 2 and tab.count(css("#fast .gap-size")) == 1
}

test "the follower's tip is on the part of the outline that has turned to the top" {
  tab = open_still()
  set(tab, "opening", "Cam angle", 45)
  expect attribute(tab, "#slow .wheel", "transform") == "rotate(-45)"
  expect attribute(tab, "#slow .follower", "transform") == "translate(0 -52)"
  under_tip = points(tab, "#slow .cam")[90]
  expect (under_tip.x, under_tip.y) == (36.77, -36.77)
}

test "the cams turn until they're paused, or turned by hand" {
  tab = open_tab("/")
  tab.set_frame_rate(30)
  angle = control("opening", "Cam angle")
  wait(1s)
  tab.click(control("opening", "Pause"))

  // 260 rpm, slowed 15 times, is 104° a second.
  paused_at = tab.value(angle)
  expect 212 <= (paused_at.to_int() else 0) <= 217
  wait(1s)
  expect tab.value(angle) == paused_at

  tab.click(control("opening", "Play"))
  tab.type(angle, "10")
  wait(1s)
  expect tab.value(angle) == "10"
}

test "a figure waits until it's scrolled into sight" {
  tab = open_tab("/")
  tab.set_frame_rate(30)
  angle = control("reshaping", "Cam angle")
  wait(500ms)
  expect tab.value(angle) == "30"
  tab.hover(css(".dial"))
  wait(500ms)
  expect tab.value(angle) != "30"
}
