import test_tabs { css, wait }
import ./page_helpers { open_still, set }

with test_tabs

test "the whole essay fits a phone and a tablet" {
  tab = open_still()
  tab.click(css(".law-ramp"))
  tab.click("Show it anyway")
  set(tab, "reshaping", "Rise", 330)
  wait(300ms)
  for width in [340, 390, 820] {
    tab.resize(width, 800)
    expect not tab.overflows_horizontally(css("html"))
  }
}

test "nothing that a restless reader does makes the page panic" {
  set_time_limit(120s)
  open_still().run_random_steps(30)
}
