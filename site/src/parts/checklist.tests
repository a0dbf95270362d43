import test_tabs { BrowserTab, css }
import ../chapters/reading { button, open_still }

with test_tabs

// Presses a key until the focus leaves a chapter's figure, and counts the controls on the way. Each
// has to be wholly in the window, and below the checklist, which has to be in view too.
fn walk(tab: BrowserTab, chapter: Str, key: Str, window_height: Int) -> Int {
  focused = css("#{chapter} figure :focus")
  var controls = 0
  while tab.count(focused) == 1 {
    boxes = tab.bounding_boxes(css("#{chapter} figure :is(.checklist, :focus)"))
    [checklist, control] = boxes else panic("the checklist is missing")
    expect 0.0 <= checklist.y and checklist.y + checklist.height <= control.y
    expect control.y + control.height <= F64(window_height) + 0.5
    controls += 1
    tab.press(key)
  }

  controls
}

test "going back from Start over in a low window, no control is under the checklist" {
  tab = open_still()
  tab.resize(640, 360)
  tab.focus(button("flexing", "Start over"))
  expect walk(tab, "flexing", "shift+tab", 360) == 15
}
