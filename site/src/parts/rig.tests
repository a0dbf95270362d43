import test_tabs { BoundingBox, BrowserTab, css }
import ../page_helpers {
  attribute, box, build, button, control, control_places, curve, open_still, points, set,
}
import ../rules/contact { Rpm, Stiffness }
import ../rules/machines { Machine }
import ../rules/samples { cam_of }

with test_tabs

fn bottom(of: BoundingBox) -> F64 { of.y + of.height }

// Pixels to a millimeter of the cam. The base circle's box turns with it, and so is wider than 84
// mm.
fn cam_scale(tab: BrowserTab) -> F64 {
  degrees = tab.value(control("challenge", "Cam angle")).to_float() else panic("it has no angle")
  angle = degrees.to_radians()
  box(tab, "challenge", ".base-circle").width / (angle.sin().abs() + angle.cos().abs()) / 84.0
}

// How far the tip is drawn above the base circle, in the cam's own millimeters.
fn tip_height(tab: BrowserTab) -> F64 {
  circle = box(tab, "challenge", ".base-circle")
  (circle.y + circle.height / 2.0 - bottom(box(tab, "challenge", ".follower path"))) / cam_scale(
    tab
  ) - 42.0
}

test "a throw past 50 mm is drawn all the way up, at one scale" {
  tab = open_still()
  set(tab, "challenge", "Rise", 45)
  scale = cam_scale(tab)
  for (degrees, height) in [(80, 52.0), (100, 60.2), (160, 58.2), (127, 64.3)] {
    set(tab, "challenge", "Cam angle", degrees)
    expect tip_height(tab).is_near(height, 0.1) and cam_scale(tab).is_near(scale, 0.001)
  }

  expect tab.texts(css("#challenge .gap-size")) == ["45.1 mm of air"]
}

fn is_inside(inner: BoundingBox, outer: BoundingBox) -> Bool {
  outer.x <= inner.x
    and inner.x + inner.width <= outer.x + outer.width
    and outer.y <= inner.y
    and bottom(inner) <= bottom(outer)
}

fn steep_cycloid(rpm: Rpm, spring: Stiffness) -> Machine {
  Machine(cam_of(:cycloidal, 30, 60, 120), rpm, spring)
}

fn height_at(machine: Machine, degrees: Int) -> F64 {
  machine.follower_height(2 * degrees) / 1000.0
}

fn highest_angle(machine: Machine) -> Int {
  List
      .filled_by(360 * machine.turns(), degrees => degrees)
      .max_by(degrees => height_at(machine, degrees).round().to_int_clamped())
    else panic("it has no turns")
}

// These go from no jump at all to the highest throw, with two on either side of 50 mm.
fn throws() -> List<Machine> {
  [
    Machine(cam_of(:harmonic, 90, 60, 120), 100, 4),
    steep_cycloid(770, 24),
    steep_cycloid(800, 24),
    Machine(cam_of(:ramp, 30, 60, 120), 800, 2),
    Machine(cam_of(:polynomial, 40, 60, 120), 700, 3),
    steep_cycloid(800, 2),
  ]
}

test "the picture shows the follower where its chart does, with room for its spring" {
  set_time_limit(120s)
  tab = open_still()
  (usual_box, usual_scale) = (box(tab, "challenge", ".rig"), cam_scale(tab))
  machine = throws()[each(0..throws().size)]
  build(tab, "challenge", machine)
  chart = "#challenge .chart-height"
  charted = curve(tab, chart) + curve(tab, chart, pen: "flight")
  (scale, highest) = (cam_scale(tab), highest_angle(machine))
  expect scale.is_near(usual_scale, 0.001) == (height_at(machine, highest) <= 50.0)

  for degrees in List.filled_by(2 * machine.turns(), i => 180 * i) + [highest] {
    set(tab, "challenge", "Cam angle", degrees)
    height = tip_height(tab)
    expect height.is_near(height_at(machine, degrees), 0.02)
      and cam_scale(tab).is_near(scale, 0.001)
    expect charted.any(point => point.x == F64(degrees % 360) and point.y.is_near(height, 0.3))

    (picture, frame, coil) = (
      box(tab, "challenge", ".rig"),
      box(tab, "challenge", ".frame"),
      box(tab, "challenge", ".spring"),
    )
    expect picture.width.is_near(usual_box.width, 0.001)
      and picture.height.is_near(usual_box.height, 0.001)
    expect is_inside(coil, picture) and coil.height >= 11.9 * usual_scale
    expect bottom(frame) < coil.y and bottom(coil) < box(tab, "challenge", ".follower rect").y

    // The rod still runs through its guide, and the tip is below that.
    rod = box(tab, "challenge", ".follower path")
    expect rod.y < frame.y and bottom(frame) < bottom(rod) < bottom(picture)
  }
}

test "the highest throw fits the same box, and starting over brings the cam's size back" {
  tab = open_still()

  // The picture is 152 mm wide when it isn't zoomed out.
  usual_scale = box(tab, "challenge", ".rig").width / 152.0
  expect cam_scale(tab).is_near(usual_scale, 0.001)

  build(tab, "challenge", steep_cycloid(800, 2))
  set(tab, "challenge", "Cam angle", 360)
  expect tip_height(tab).is_near(131.6, 0.1) and cam_scale(tab) < usual_scale * 0.6
  tab.click(button("challenge", "Start over"))
  expect cam_scale(tab).is_near(usual_scale, 0.001)
}

// Each stretch of the zigzag has to climb by the wire's own thickness, or no daylight shows.
fn has_open_coils(tab: BrowserTab) -> Bool {
  wire =
    attribute(tab, "#challenge .spring", "stroke-width").to_float() else panic("it has no wire")
  bends = points(tab, "#challenge .spring")
  bends.size >= 5 and bends[0].y - bends[1].y >= wire - 0.02
}

test "the stiffest spring isn't squeezed solid at the top of its throw" {
  tab = open_still()
  build(tab, "challenge", steep_cycloid(800, 24))
  set(tab, "challenge", "Cam angle", 70)
  expect has_open_coils(tab)
}

test "every spring keeps its coils apart, and has as many at the top of its throw as at rest" {
  set_time_limit(120s)
  tab = open_still()
  for spring in [2, 4, 8, 12, 16, 20, 24] {
    for rpm in [500, 770] {
      machine = steep_cycloid(rpm, spring)
      build(tab, "challenge", machine)
      set(tab, "challenge", "Cam angle", 0)
      bends = points(tab, "#challenge .spring").size
      set(tab, "challenge", "Cam angle", highest_angle(machine))
      expect has_open_coils(tab) and points(tab, "#challenge .spring").size == bends
    }
  }
}

// Whether the label under this element is inside its picture, in type of at least 11 pixels. A line
// of that is 12 high, and each piece of the label is measured, since the whole may take two lines.
fn has_readable_label(tab: BrowserTab, parent: Str) -> Bool {
  picture = tab.bounding_box(css("{parent} .rig"))
  pieces = tab.bounding_boxes(css("{parent} .gap-size, {parent} .gap-size > *"))
  not pieces.is_empty() and pieces.all(piece => piece.height >= 12.0 and is_inside(piece, picture))
}

test "the label of a high throw can be read on the narrowest phone" {
  tab = open_still()
  tab.resize(340, 800)
  build(tab, "challenge", steep_cycloid(800, 2))
  set(tab, "challenge", "Cam angle", 360)
  expect tab.texts(css("#challenge .gap-size")) == ["131.6 mm of air"]
  expect has_readable_label(tab, "#challenge")
}

test "every figure's label can be read, at any width and any zoom" {
  set_time_limit(120s)
  tab = open_still()
  tab.click("Just show me")
  set(tab, "guessing", "Machine speed", 800)
  set(tab, "laws", "Cam angle", 95)

  // Its top is nearest the picture's at 50 mm, and it's longest at the highest throw.
  (rpm, spring) = each((770, 24), (800, 2))
  machine = steep_cycloid(rpm, spring)
  build(tab, "challenge", machine)
  set(tab, "challenge", "Cam angle", highest_angle(machine))
  tab.click("Use my machine from above")
  tab.type(control("flexing", "Cam angle"), tab.value(control("challenge", "Cam angle")))
  figures = ["#fast", ".law-ramp", "#guessing", "#stiffening", "#challenge", "#flexing"]
  expect tab.count(css(".gap-size")) == figures.size
  for width in [340, 390, 600, 801, 1280] {
    tab.resize(width, 800)
    for figure in figures { expect has_readable_label(tab, figure) }

    // It stands just above the tip and clear of the follower, whatever the zoom.
    (label, collar) = (box(tab, "challenge", ".gap-size"), box(tab, "challenge", ".follower rect"))
    expect 0.0 <= bottom(box(tab, "challenge", ".follower path")) - bottom(label) <= 3.0
    expect 0.0 <= label.x - (collar.x + collar.width) <= 12.0
  }
}

test "no control moves on a tablet when a throw grows to two turns" {
  tab = open_still()
  before = control_places(tab, "challenge", [820])
  build(tab, "challenge", steep_cycloid(800, 2))
  expect control_places(tab, "challenge", [820]) == before
}

test "the controls stay where they are for any throw, at any width" {
  set_time_limit(120s)
  tab = open_still()
  widths = List.filled_by(17, i => 340 + 40 * i)
  before = control_places(tab, "challenge", widths)
  for throw in [0, 3, 5] {
    build(tab, "challenge", throws()[throw])
    expect control_places(tab, "challenge", widths) == before
  }
}
