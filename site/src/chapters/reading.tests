// Helpers for the page tests.
import test_tabs { BrowserTab, css, open_blank_tab }
import ../drawing/outline { Point }

// Opens the page with every figure paused, as it is for someone who has asked for less motion.
pub fn open_still() -> BrowserTab {
  tab = open_blank_tab()
  tab.set_reduced_motion(true)
  tab.visit("/")
  tab
}

// Several chapters have a control with the same label.
pub fn control(chapter: Str, label: Str) -> Text { css("#{chapter} [aria-label='{label}']") }

pub fn attribute(tab: BrowserTab, selector: Str, name: Str) -> Text {
  tab.attribute(css(selector), name) else panic("there's no such attribute")
}

// The points of a path that's made of straight lines.
pub fn points(tab: BrowserTab, selector: Str) -> List<Point> {
  path = attribute(tab, selector, "d").replace("M", "L").replace("Z", "")
  path.split('L').list().filter_map(pair => {
    (x, y) = pair.cut(',')
    Point { x: try x.to_float(), y: try (try y).to_float() }
  })
}
