import test_tabs { css }
import ./reading { button, control, open_still }

with test_tabs

test "a stiff spring isn't enough, but longer strokes fill the order" {
  tab = open_still()
  expect tab.texts(css(".unmet")) == ["Never jumps", "Peak of 280 N or less"]
  tab.type(control("challenge", "Spring stiffness"), "16")
  expect tab.texts(css(".unmet")) == ["Peak of 280 N or less"] and tab.is_visible("Not yet")

  tab.click(button("challenge", "Harmonic"))
  tab.type(control("challenge", "Rise"), "120")
  tab.type(control("challenge", "Spring stiffness"), "6")
  expect tab.count(css(".met")) == 5 and tab.is_visible("Ship it!")

  // The rise starts with 60 N of spring, and 2 kg × π²/2 × 0.02 m × 30² = 177.7 N of inertia.
  expect tab.texts(css("#challenge .summary")) == ["stays on the cam", "peak: 238 N"]
  expect tab.value(control("reshaping", "Rise")) == "90"

  tab.type(control("challenge", "Machine speed"), "500")
  expect tab.texts(css(".unmet")) == ["600 rpm or more"]
  tab.click("Start over")
  expect tab.texts(css("#challenge .slider b"))
    == ["90°", "60°", "120°", "90°", "4 N/mm", "600 rpm"]
}
