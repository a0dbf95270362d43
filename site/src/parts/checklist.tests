import test_tabs { BrowserTab, css }
import ../page_helpers { button, open_still }

with test_tabs

// Presses a key until the focus leaves a chapter's figure, and counts the controls on the way. Each
// has to be wholly in the window, and below the checklist, which has to be in view too.
fn walk(tab: BrowserTab, chapter: Str, key: Str, window_height: Int) -> Int {
  focused = css("#{chapter} figure :focus")
  var controls = 0
  while tab.count(focused) == 1 {
    boxes = tab.bounding_boxes(css("#{chapter} figure :is(.checklist, :focus)"))
    [checklist, control] = boxes else panic("the checklist is missing")
    expect 0.0 <= checklist.y and checklist.y + checklist.height <= control.y
    expect control.y + control.height <= F64(window_height) + 0.5
    controls += 1
    tab.press(key)
  }

  controls
}

test "going back from Start over in a low window, no control is under the checklist" {
  tab = open_still()
  tab.resize(640, 360)
  tab.focus(button("flexing", "Start over"))
  expect walk(tab, "flexing", "shift+tab", 360) == 15
}

// The checklist stays at the top up to a width of 800, and is tallest in the narrowest window.
test "every control that Tab or Shift+Tab reaches is clear of the checklist, in any window" {
  set_time_limit(120s)
  tab = open_still()
  (width, height) = each((340, 360), (390, 844), (340, 480), (500, 420), (640, 360), (800, 600))
  tab.resize(width, height)
  expect tab.count(css(".checklist")) == 2
  for (chapter, controls) in [("challenge", 14), ("flexing", 15)] {
    tab.press_in(css("#{chapter} summary"), "shift+tab")
    expect walk(tab, chapter, "shift+tab", height) == controls
    tab.press("tab")
    expect walk(tab, chapter, "tab", height) == controls
  }
}
