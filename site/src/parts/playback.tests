import test_tabs { open_tab, wait }
import ../chapters/reading { control }

with test_tabs

test "the keyboard can reach a machine's sliders without stopping it" {
  tab = open_tab("/")
  tab.set_frame_rate(10)
  tab.focus(control("challenge", "Pause"))
  for _ in 0..2 { tab.press("tab") }
  expect tab.is_focused(control("challenge", "Rise"))

  angle = control("challenge", "Cam angle")
  passed_at = tab.value(angle)
  wait(500ms)
  expect tab.value(angle) != passed_at
}
