import test_tabs { BoundingBox, BrowserTab, css }
import ../chapters/reading { control, open_still }

with test_tabs

fn set(tab: BrowserTab, label: Str, number: Int) {
  tab.type(control("challenge", label), "{number}")
}

fn box(tab: BrowserTab, part: Str) -> BoundingBox { tab.bounding_box(css("#challenge {part}")) }

fn bottom(of: BoundingBox) -> F64 { of.y + of.height }

// Pixels to a millimeter of the cam. The base circle's box turns with it, and so is wider than 84
// mm.
fn cam_scale(tab: BrowserTab) -> F64 {
  degrees = tab.value(control("challenge", "Cam angle")).to_float() else panic("it has no angle")
  angle = degrees.to_radians()
  box(tab, ".base-circle").width / (angle.sin().abs() + angle.cos().abs()) / 84.0
}

// How far the tip is drawn above the base circle, in the cam's own millimeters.
fn tip_height(tab: BrowserTab) -> F64 {
  circle = box(tab, ".base-circle")
  (circle.y + circle.height / 2.0 - bottom(box(tab, ".follower path"))) / cam_scale(tab) - 42.0
}

test "a throw past 50 mm is drawn all the way up, at one scale" {
  tab = open_still()
  set(tab, "Rise", 45)
  scale = cam_scale(tab)
  for (degrees, height) in [(80, 52.0), (100, 60.2), (160, 58.2), (127, 64.3)] {
    set(tab, "Cam angle", degrees)
    expect tip_height(tab).is_near(height, 0.1) and cam_scale(tab).is_near(scale, 0.001)
  }

  expect tab.texts(css("#challenge .gap-size")) == ["45.1 mm of air"]
}
