import test_tabs { BrowserTab, css, open_blank_tab, wait }
import ../chapters/reading { control }

with test_tabs

fn open_phone() -> BrowserTab {
  tab = open_blank_tab()
  tab.add_touch_screen()
  tab.set_reduced_motion(true)
  tab.resize(390, 844)
  tab.visit("/")
  tab
}

fn scrolled(tab: BrowserTab) -> F64 { -tab.bounding_box(css("html")).y }

// Scrolls a slider to the middle of the screen, and puts a finger this share of the way along it.
fn touch(tab: BrowserTab, slider: Str, along: F64) -> (F64, F64) {
  tab.hover(slider)
  tab.scroll_by(slider, 0.0, tab.bounding_box(slider).y - 420.0)
  track = tab.bounding_box(slider)
  (x, y) = (track.width * along, track.height / 2.0)
  tab.finger_down(slider, x, y)
  (x, y)
}

// Swipes from a slider's track, and expects the page to scroll.
fn swipe(tab: BrowserTab, slider: Str, along: F64, right: F64 = 0.0, down: F64 = -200.0) {
  (x, y) = touch(tab, slider, along)
  before = scrolled(tab)
  tab.finger_move(slider, x + right, y + down)
  tab.finger_up()
  expect (scrolled(tab) - before).abs() > 10.0
}

fn settings(tab: BrowserTab, chapter: Str) -> List<Text> { tab.texts(css("#{chapter} .slider b")) }

test "a swipe up from a track leaves the machine alone, and a tap then sets it" {
  tab = open_phone()
  for (label, degrees) in [("Return", 100), ("Hold", 100), ("Rise", 130)] {
    tab.type(control("challenge", label), "{degrees}")
  }

  for (label, along) in [("Rise", 0.75), ("Machine speed", 0.1)] {
    swipe(tab, control("challenge", label), along)
    expect settings(tab, "challenge") == ["130°", "100°", "100°", "30°", "4 N/mm", "600 rpm"]
  }

  tab.tap(control("challenge", "Rise"))
  expect settings(tab, "challenge")[..4] == ["180°", "80°", "100°", "0°"]
}

test "a swipe up from the rise's track leaves a guess answered" {
  tab = open_phone()
  tab.tap("Run it up")
  wait(5s)
  swipe(tab, control("reshaping", "Rise"), 0.75)
  wait(1s)
  expect settings(tab, "reshaping") == ["90°", "60°", "120°", "90°"]
  expect tab.has_text(css(".verdict"), "Contact fails at 317 rpm.")
  expect tab.has_text(css("#closing table"), "317 rpm")
}
