import test_tabs { BrowserTab, css, wait }
import ../page_helpers { control, open_touch_screen, phases, retime, settings }
import ../rules/samples { timing_of }

with test_tabs

fn scrolled(tab: BrowserTab) -> F64 { -tab.bounding_box(css("html")).y }

// Scrolls a slider to the middle of the screen, and puts a finger this share of the way along it.
fn touch(tab: BrowserTab, slider: Str, along: F64) -> (F64, F64) {
  tab.hover(slider)
  tab.scroll_by(slider, 0.0, tab.bounding_box(slider).y - 420.0)
  track = tab.bounding_box(slider)
  (x, y) = (track.width * along, track.height / 2.0)
  tab.finger_down(slider, x, y)
  (x, y)
}

// Swipes from a slider's track, and expects the page to scroll.
fn swipe(tab: BrowserTab, slider: Str, along: F64, right: F64 = 0.0, down: F64 = -200.0) {
  (x, y) = touch(tab, slider, along)
  before = scrolled(tab)
  tab.finger_move(slider, x + right, y + down)
  tab.finger_up()
  expect (scrolled(tab) - before).abs() > 10.0
}

test "a swipe up from a track leaves the machine alone, and a tap then sets it" {
  tab = open_touch_screen(390, 844)
  retime(tab, "challenge", timing_of(130, 100, 100))
  for (label, along) in [("Rise", 0.75), ("Machine speed", 0.1)] {
    swipe(tab, control("challenge", label), along)
    expect settings(tab, "challenge") == "130°, 100°, 100°, 30°, 4 N/mm, 600 rpm, Cycloidal"
  }

  tab.tap(control("challenge", "Rise"))
  expect phases(tab, "challenge") == ["180°", "80°", "100°", "0°"]
}

test "a swipe up from the rise's track leaves a guess answered" {
  tab = open_touch_screen(390, 844)
  tab.tap("Run it up")
  wait(5s)
  swipe(tab, control("reshaping", "Rise"), 0.75)
  wait(1s)
  expect phases(tab, "reshaping") == ["90°", "60°", "120°", "90°"]
  expect tab.has_text(css(".verdict"), "Contact fails at 317 rpm.")
  expect tab.has_text(css("#closing table"), "317 rpm")
}

// Every slider that the page has, once the spring's figure is showing.
fn all_sliders(tab: BrowserTab) -> List<Text> {
  chapters = ["opening", "laws", "reshaping", "guessing", "stiffening", "challenge", "flexing"]
  labels = [
    "Cam angle", "Rise", "Hold", "Return", "Spring stiffness", "Machine speed", "Your guess",
    "Lever frequency",
  ]
  found = chapters
    .flat_map(chapter => labels.map(label => control(chapter, label)))
    .filter(slider => tab.count(slider) == 1)
  expect found.size == tab.count(css("input[type='range']"))
  found
}

// The swipe at 45° is one that the browser takes for a scroll and for a slide as well.
test "no swipe that scrolls the page changes anything that it shows, from any slider" {
  set_time_limit(180s)
  tab = open_touch_screen(390, 844)
  (opener, along, right, down) = each(
    ("Show it anyway", 0.8, 0.0, -120.0),
    ("Just show me", 0.15, 20.0, 120.0),
    ("Just show me", 0.6, -80.0, -80.0),
  )

  tab.tap(opener)
  wait(5s)
  tab.tap("Copy the numbers")
  shown = tab.screen()
  for slider in all_sliders(tab) {
    swipe(tab, slider, along, right: right, down: down)
    wait(300ms)
    expect tab.screen() == shown
  }
}

test "no swipe pauses a machine, or stops one that's running up to its answer" {
  tab = open_touch_screen(390, 844)
  tab.set_frame_rate(4)
  tab.tap(control("guessing", "Play"))
  tab.tap("Run it up")
  for label in ["Cam angle", "Machine speed"] { swipe(tab, control("guessing", label), 0.9) }
  expect tab.texts(css(".verdict")) == ["Still in contact…"]
  expect tab.is_visible(control("guessing", "Pause"))
  wait(5s)
  expect settings(tab, "guessing") == "443 rpm"
}

test "a sideways drag is followed before the finger lifts, and what it squeezes springs back" {
  tab = open_touch_screen(390, 844)
  rise = control("challenge", "Rise")
  (_, y) = touch(tab, rise, 0.5)
  tab.finger_move(rise, tab.bounding_box(rise).width + 10.0, y)
  expect phases(tab, "challenge") == ["330°", "0°", "30°", "0°"]
  tab.finger_move(rise, -10.0, y - 60.0)
  tab.finger_up()
  expect phases(tab, "challenge") == ["30°", "60°", "120°", "150°"]
}

test "a sideways drag that's interrupted is undone, with all that it squeezed" {
  tab = open_touch_screen(390, 844)
  rise = control("challenge", "Rise")
  (_, y) = touch(tab, rise, 0.5)
  tab.finger_move(rise, tab.bounding_box(rise).width + 10.0, y)
  expect phases(tab, "challenge") == ["330°", "0°", "30°", "0°"]
  tab.cancel_touch()
  expect phases(tab, "challenge") == ["90°", "60°", "120°", "90°"]
}

test "a tap on the angle's track or thumb pauses its machine, and keys still work after a swipe" {
  tab = open_touch_screen(390, 844)
  tab.set_frame_rate(4)
  angle = control("challenge", "Cam angle")
  for _ in 0..2 {
    tab.tap(control("challenge", "Play"))
    tab.tap(angle)
    expect tab.is_visible(control("challenge", "Play"))
    expect tab.texts(css("#challenge .angle")) == ["179°"]
  }

  swipe(tab, angle, 0.1)
  tab.press_in(angle, "right")
  expect tab.texts(css("#challenge .angle")) == ["180°"]
}
