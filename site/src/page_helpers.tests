// What the page tests share: opening the page, working its controls, and reading it back.
import test_tabs { BoundingBox, BrowserTab, css, open_blank_tab, wait }
import ./drawing/outline { Point }
import ./rules/laws { Law }
import ./rules/machines { Machine }
import ./rules/timing { Timing }

// Opens the page with every figure paused, as it is for someone who has asked for less motion.
pub fn open_still() -> BrowserTab {
  tab = open_blank_tab()
  tab.set_reduced_motion(true)
  tab.visit("/")
  tab
}

// The same, on a touch screen.
pub fn open_touch_screen(width: Int, height: Int) -> BrowserTab {
  tab = open_blank_tab()
  tab.add_touch_screen()
  tab.set_reduced_motion(true)
  tab.resize(width, height)
  tab.visit("/")
  tab
}

// Several chapters have a control with the same label.
pub fn control(chapter: Str, label: Str) -> Text { css("#{chapter} [aria-label='{label}']") }

pub fn button(chapter: Str, label: Str) -> Text { css("#{chapter} button", text: label) }

// The test fails if the slider doesn't take the number.
pub fn set(tab: BrowserTab, chapter: Str, label: Str, number: Int) {
  tab.type(control(chapter, label), "{number}")
  expect tab.value(control(chapter, label)) == "{number}"
}

pub fn pick(tab: BrowserTab, chapter: Str, law: Law) {
  tab.click(button(chapter, law.label))
  expect tab.attribute(button(chapter, law.label), "aria-pressed") == "true"
}

// A slider squeezes the hold first and the rise last, so in this order none undoes an earlier one.
pub fn retime(tab: BrowserTab, chapter: Str, wanted: Timing) {
  set(tab, chapter, "Rise", wanted.rise)
  set(tab, chapter, "Return", wanted.fall)
  set(tab, chapter, "Hold", wanted.hold)
  expect phases(tab, chapter)
    == ["{wanted.rise}°", "{wanted.hold}°", "{wanted.fall}°", "{wanted.rest}°"]
}

// Gives a chapter's figure exactly this machine, or fails.
pub fn build(tab: BrowserTab, chapter: Str, machine: Machine) {
  pick(tab, chapter, machine.cam.law)
  retime(tab, chapter, machine.cam.timing)
  set(tab, chapter, "Spring stiffness", machine.spring)
  set(tab, chapter, "Machine speed", machine.rpm)
}

// Waits until the usual cam's guess has been answered.
pub fn run_up(tab: BrowserTab) {
  tab.click("Run it up")
  wait(3s)
}

// What each of a chapter's sliders shows, and then its law if it has a picker.
pub fn settings(tab: BrowserTab, chapter: Str) -> Text {
  tab.texts(css("#{chapter} :is(.slider b, [aria-pressed='true'])")).join(", ")
}

// The rise, the hold, the return and the rest, as the sliders show them.
pub fn phases(tab: BrowserTab, chapter: Str) -> List<Text> {
  tab.texts(css("#{chapter} .timing b"))
}

// What a chapter says of its order or its guess.
pub fn verdict(tab: BrowserTab, chapter: Str) -> Text {
  tab.texts(css("#{chapter} :is(.checklist p, .verdict)")).join("")
}

// The words beside a chart's title.
pub fn summary(tab: BrowserTab, chapter: Str, chart: Str) -> Text {
  tab.texts(css("#{chapter} .chart-{chart} .summary")).join("")
}

// A column of the closing table, counting from 1.
pub fn column(tab: BrowserTab, number: Int) -> List<Text> {
  tab.texts(css("#closing tbody tr > :nth-child({number})"))
}

pub fn box(tab: BrowserTab, chapter: Str, part: Str) -> BoundingBox {
  tab.bounding_box(css("#{chapter} {part}"))
}

// Where each control of an order's chapter is, from the chapter's top, at each of these widths.
// Nothing may spill on the way.
pub fn control_places(
  tab: BrowserTab,
  chapter: Str,
  widths: [Int],
) -> List<List<(F64, F64, F64, F64)>> {
  widths.map(width => {
    tab.resize(width, 800)
    for part in ["html", "#{chapter} .checklist", "#{chapter} :is(.copy, .close-up)"] {
      expect not tab.overflows_horizontally(css(part))
    }

    top = tab.bounding_box(css("#{chapter}")).y
    tab.bounding_boxes(css("#{chapter} :is(input, button, summary)"))
      .map(place => (place.x, (place.y - top).round_to(1), place.width, place.height))
  })
}

pub fn attribute(tab: BrowserTab, selector: Str, name: Str) -> Text {
  tab.attribute(css(selector), name) else panic("there's no such attribute")
}

// The points of a path that's made of straight lines.
pub fn points(tab: BrowserTab, selector: Str) -> List<Point> {
  path = attribute(tab, selector, "d").replace("M", "L").replace("Z", "")
  path.split('L').list().filter_map(pair => {
    (x, y) = pair.cut(',')
    Point { x: try x.to_float(), y: try (try y).to_float() }
  })
}

// A chart's curve in degrees and the chart's unit, going by where its axis's labels are drawn.
pub fn curve(tab: BrowserTab, chart: Str, pen: Str = "main") -> List<Point> {
  frame = tab.bounding_box(css("{chart} svg"))
  labels = tab.texts(css("{chart} .tick")).filter_map(label => label.to_float())
  depths = tab.bounding_boxes(css("{chart} .tick"))
    .map(tick => (tick.y + tick.height / 2.0 - frame.y) / frame.height * 100.0)
  last = labels.size - 1
  slope = (labels[last] - labels[0]) / (depths[last] - depths[0])
  points(tab, "{chart} .line-{pen}")
    .map(point => Point { x: point.x, y: labels[0] + (point.y - depths[0]) * slope })
}

// Whether a curve passes within 1% of a value at this angle.
pub fn passes(line: [Point], degrees: F64, value: F64) -> Bool {
  line.any(
    point => point.x == degrees and (point.y - value).abs() <= max(value.abs() / 100.0, 0.05)
  )
}
