import test_tabs { css }
import ../rules/laws { Law }
import ../page_helpers { attribute, control, open_still, set }

with test_tabs

test "the five followers take different ways to the same height" {
  tab = open_still()
  for (angle, tips) in [
    ("30", ["-48.67", "-46.44", "-47", "-46.2", "-45.91"]),
    ("90", ["-62", "-62", "-62", "-62", "-62"]),
  ] {
    tab.type(control("laws", "Cam angle"), angle)
    for i, law in Law.all {
      expect attribute(tab, ".law-{law.name} .follower", "transform") == "translate(0 {tips[i]})"
    }
  }
}

test "only the ramp flashes an impact as the rise begins" {
  tab = open_still()
  set(tab, "laws", "Cam angle", 0)
  expect tab.count(css("#laws .flash")) == 1 and tab.count(css(".law-ramp .flash")) == 1
}

test "one law is chosen at a time" {
  tab = open_still()
  expect tab.is_checked(control("laws", "Cycloidal"))
  tab.click(css(".law-harmonic"))
  expect tab.is_checked(control("laws", "Harmonic"))
  expect not tab.is_checked(control("laws", "Cycloidal"))
}

test "a sketch's dot is half way up at half time" {
  tab = open_still()
  set(tab, "laws", "Cam angle", 45)
  dot = ".law-harmonic .sketch circle"
  expect attribute(tab, dot, "cx") == "45" and attribute(tab, dot, "cy").starts_with("-16.6")
}
