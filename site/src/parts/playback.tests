import test_tabs { css, open_tab, wait }
import ../page_helpers { control, set }

with test_tabs

test "the keyboard can reach a machine's sliders without stopping it" {
  tab = open_tab("/")
  tab.set_frame_rate(10)
  tab.focus(control("challenge", "Pause"))
  for _ in 0..2 { tab.press("tab") }
  expect tab.is_focused(control("challenge", "Rise"))

  angle = control("challenge", "Cam angle")
  passed_at = tab.value(angle)
  wait(500ms)
  expect tab.value(angle) != passed_at
}

test "tabbing through the whole essay leaves every control as it was" {
  set_time_limit(120s)
  tab = open_tab("/")
  tab.set_frame_rate(2)
  tab.click("Show it anyway")
  settings = css(".slider b, [aria-pressed='true'], .name:has(:checked), .verdict")
  first_settings = tab.texts(settings)
  expect tab.count(css("[aria-label='Pause']")) == 7

  tab.focus("Find out why.")
  for _ in 0..100 {
    if tab.is_focused("Jumps at") { break }
    tab.press("tab")
  }

  expect tab.is_focused("Jumps at")
  expect tab.count(css("[aria-label='Pause']")) == 7
  expect tab.texts(settings) == first_settings
}

test "the angle waits while it has the focus, and stays where an arrow key leaves it" {
  tab = open_tab("/")
  tab.set_frame_rate(10)
  angle = control("opening", "Cam angle")
  tab.focus(angle)
  first = tab.value(angle).to_int() else panic("it has no angle")
  wait(500ms)
  tab.press("right")
  tab.press("tab")
  wait(500ms)
  expect tab.value(angle) == "{first + 1}" and tab.is_visible(control("opening", "Play"))
}

test "a machine plays every turn of its journey, and then starts again" {
  tab = open_tab("/")
  tab.set_frame_rate(10)
  set(tab, "challenge", "Spring stiffness", 2)
  set(tab, "challenge", "Machine speed", 800)
  set(tab, "challenge", "Cam angle", 0)
  tab.click(control("challenge", "Play"))

  // 800 rpm, slowed 15 times, is 320° a second.
  wait(1.7s)
  expect tab.has_text(css("#challenge .bench-machine"), "Turn 2 of 2.")
  wait(1.1s)
  expect tab.has_text(css("#challenge .bench-machine"), "Turn 1 of 2.")
}
