import test_tabs { BoundingBox, BrowserTab, css, wait }
import ../rules/laws { Law }
import ../rules/samples { cam_of }
import ../page_helpers {
  attribute, box, build, button, control, control_places, curve, open_still, phases, pick, set,
  settings, summary, verdict,
}

with test_tabs

// The flex chart's shake, in millimeters.
fn shown_shake(tab: BrowserTab) -> F64 {
  summary(tab, "flexing", "flex").split(' ').list()[1].to_float() else panic("it shows no shake")
}

const first_settings = "65 Hz, 4 N/mm, 300 rpm, 90°, 60°, 120°, 90°, Harmonic"

test "the chapter opens on a harmonic that rings, and the other laws ring more or less" {
  tab = open_still()
  expect tab.texts(css("h2"))[4..] == ["Your turn", "Levers flex", "So which curve is best?"]
  expect settings(tab, "flexing") == first_settings
  expect summary(tab, "flexing", "height") == "stays on the cam"
    and summary(tab, "flexing", "flex") == "shake: 0.270 mm"
  flex = curve(tab, "#flexing .chart-flex")
  for (degrees, wanted) in [(14.0, -0.433), (90.0, 0.27), (104.0, -0.228)] {
    expect flex.any(point => point.x == degrees and point.y.is_near(wanted, 0.002))
  }

  for (law, shake) in [(Law.parabolic, "0.381"), (:polynomial, "0.168"), (:cycloidal, "0.105")] {
    pick(tab, "flexing", law)
    expect summary(tab, "flexing", "flex") == "shake: {shake} mm"
  }
}

test "a lever can be lucky, and on a soft one the cycloid loses" {
  tab = open_still()
  for (law, lever, shake) in [
    (Law.parabolic, 80, "0.020"),
    (:cycloidal, 80, "0.033"),
    (:cycloidal, 30, "2.857"),
    (:harmonic, 30, "0.086"),
  ] {
    pick(tab, "flexing", law)
    set(tab, "flexing", "Lever frequency", lever)
    expect summary(tab, "flexing", "flex") == "shake: {shake} mm"
  }
}

// All that a figure says about its follower.
fn follower(tab: BrowserTab, chapter: Str) -> List<Text> {
  drawn = [
    attribute(tab, "#{chapter} .rig .lost", "d"),
    attribute(tab, "#{chapter} .chart-height .lost-edges", "d"),
    attribute(tab, "#{chapter} .chart-height .line-flight", "d"),
    attribute(tab, "#{chapter} .chart-force .lost-edges", "d"),
    attribute(tab, "#{chapter} .chart-force .line-main", "d"),
    attribute(tab, "#{chapter} .chart-force .impact-upward", "aria-label"),
  ]
  drawn[..] + tab.texts(css("#{chapter} :is(.chart-height, .chart-force) .summary"))
}

test "a thrown follower is that of Your turn on any lever, and a stiffer spring calms its jaw" {
  tab = open_still()
  set(tab, "challenge", "Machine speed", 400)
  pick(tab, "flexing", :cycloidal)
  set(tab, "flexing", "Machine speed", 400)
  expect summary(tab, "flexing", "height").starts_with("jumps by")
    and summary(tab, "flexing", "flex") == "shake: 2.603 mm"
  for lever in [30, 120, 65] {
    set(tab, "flexing", "Lever frequency", lever)
    expect follower(tab, "flexing") == follower(tab, "challenge")
  }

  set(tab, "flexing", "Spring stiffness", 7)
  expect summary(tab, "flexing", "height") == "stays on the cam"
    and summary(tab, "flexing", "flex") == "shake: 0.335 mm"
}

// How far across a chart each arrow is, and whether it reaches the top.
fn arrows(tab: BrowserTab, chart: Str) -> List<(F64, Bool)> {
  top = tab.bounding_box(css("#flexing .chart-{chart} svg")).y
  tab.bounding_boxes(css("#flexing .chart-{chart} .impact")).map(arrow => (arrow.x, arrow.y == top))
}

test "the flex chart flags the force chart's impacts, for a ramp and for a bounce of two turns" {
  tab = open_still()
  pick(tab, "flexing", :ramp)
  expect summary(tab, "flexing", "flex") == "shake: 2.316 mm"
  expect arrows(tab, "flex") == arrows(tab, "force") and arrows(tab, "flex").size == 6

  build(tab, "flexing", Machine(cam_of(:cycloidal, 30, 60, 120), 800, 2))
  expect tab.has_text(css("#flexing .bench-machine"), "Turn 1 of 2.")
  expect shown_shake(tab).is_near(80.0, 4.0)
  expect arrows(tab, "flex") == arrows(tab, "force") and arrows(tab, "flex").size == 2
}

test "a hold of 0° still has its flex, but no shake" {
  tab = open_still()
  set(tab, "flexing", "Hold", 0)
  expect summary(tab, "flexing", "flex") == "no hold"
    and curve(tab, "#flexing .chart-flex").size == 720
}

test "the sliders have their own ranges, and starting over resets them all" {
  tab = open_still()
  for (label, least, most) in [("Machine speed", "100", "800"), ("Lever frequency", "30", "120")] {
    slider = control("flexing", label)
    expect tab.attribute(slider, "min") == least and tab.attribute(slider, "max") == most
  }

  build(tab, "flexing", Machine(cam_of(:ramp, 40, 50, 60), 700, 9))
  set(tab, "flexing", "Lever frequency", 31)
  expect settings(tab, "flexing") == "31 Hz, 9 N/mm, 700 rpm, 40°, 50°, 60°, 210°, Straight ramp"
  tab.click(button("flexing", "Start over"))
  expect settings(tab, "flexing") == first_settings
}

test "the machine from above is copied once, at 100 rpm or more, and the lever stays" {
  tab = open_still()
  build(tab, "challenge", Machine(cam_of(:harmonic, 130, 60, 130), 600, 6))
  expect tab.has_text(css("#challenge"), "Ship it!") and settings(tab, "flexing") == first_settings
  tab.click("Use my machine from above")
  expect summary(tab, "flexing", "flex") == "shake: 0.229 mm"
  set(tab, "flexing", "Lever frequency", 30)
  expect summary(tab, "flexing", "flex") == "shake: 11.603 mm"

  set(tab, "challenge", "Machine speed", 50)
  pick(tab, "challenge", :parabolic)
  expect settings(tab, "flexing") == "30 Hz, 6 N/mm, 600 rpm, 130°, 60°, 130°, 40°, Harmonic"
  tab.click("Use my machine from above")
  expect settings(tab, "flexing") == "30 Hz, 6 N/mm, 100 rpm, 130°, 60°, 130°, 40°, Parabolic"

  // Nothing goes back the other way.
  tab.click(button("flexing", "Start over"))
  expect settings(tab, "challenge") == "130°, 60°, 130°, 40°, 6 N/mm, 50 rpm, Parabolic"
}

fn middle(of: BoundingBox) -> F64 { of.y + of.height / 2.0 }

fn marks(tab: BrowserTab) -> List<Text> { tab.texts(css("#flexing .mark")) }

// How many millimeters above the seal line the jaw is drawn, going by the close-up's own marks.
fn drawn_offset(tab: BrowserTab) -> F64 {
  reach = marks(tab)[0].cut(' ').0.to_float() else panic("it shows no scale")
  places = tab.bounding_boxes(css("#flexing .mark")).map(middle)
  (places[1] - middle(box(tab, "flexing", ".jaw"))) / (places[1] - places[0]) * reach
}

test "the close-up makes the opening shake plain on the narrowest phone" {
  tab = open_still()
  tab.resize(340, 800)
  expect marks(tab) == ["+0.5 mm", "seal at 20 mm", "−0.5 mm"]
  expect tab.bounding_boxes(css("#flexing .mark")).all(mark => mark.height >= 11.0)

  set(tab, "flexing", "Cam angle", 90)
  above = middle(box(tab, "flexing", ".window")) - middle(box(tab, "flexing", ".jaw"))
  expect drawn_offset(tab).is_near(0.27, 0.002) and above > box(tab, "flexing", ".jaw").height / 2.0
  expect tab.texts(css("#flexing .offset")) == ["jaw 0.270 mm above"]

  set(tab, "flexing", "Cam angle", 104)
  below = middle(box(tab, "flexing", ".jaw")) - middle(box(tab, "flexing", ".window"))
  expect drawn_offset(tab).is_near(-0.228, 0.002)
    and below > box(tab, "flexing", ".jaw").height / 2.0
  expect tab.texts(css("#flexing .offset")) == ["jaw 0.228 mm below"] and above + below >= 8.0

  // The lever runs from the follower, which is on the seal line, to the jaw.
  expect attribute(tab, "#flexing .seal-line", "d") == "M0,50H100"
  expect attribute(tab, "#flexing .lever", "d") == "M10,50C26,50 32,67.33 48,67.33"
}

test "the jaw stays in view through both holds of a long bounce, at one scale" {
  set_time_limit(180s)
  tab = open_still()
  build(tab, "flexing", Machine(cam_of(:cycloidal, 30, 60, 120), 800, 2))
  var most = 0.0
  for turn in 0..2 {
    for degrees in 30..=90 {
      set(tab, "flexing", "Cam angle", 360 * turn + degrees)

      // These are measured in one call, since each takes a trip to the browser.
      boxes = tab.bounding_boxes(css("#flexing :is(.window, .jaw, .mark)"))
      [window, jaw, top_mark, seal_mark, _] = boxes else panic("a part of the close-up is missing")
      expect window.y <= jaw.y and jaw.y + jaw.height <= window.y + window.height
      expect marks(tab)[0] == "+100 mm"
      offset = (middle(seal_mark) - middle(jaw)) / (middle(seal_mark) - middle(top_mark)) * 100.0
      most = max(most, offset.abs())
    }
  }

  expect most.is_near(80.0, 4.0)
}

test "the close-up waits with its machine, and plays with it" {
  tab = open_still()
  tab.set_frame_rate(10)
  tab.focus(control("flexing", "Play"))
  wait(500ms)
  expect tab.texts(css("#flexing .offset")) == ["jaw 0.270 mm above"]

  // 300 rpm, slowed 15 times, is 120° a second, so this ends in the rest.
  tab.click(control("flexing", "Play"))
  wait(2s)
  tab.click(control("flexing", "Pause"))
  expect 280 < (tab.value(control("flexing", "Cam angle")).to_int() else 0) < 360
  expect drawn_offset(tab).is_near(-20.0, 0.3)
}

fn shakes(tab: BrowserTab) -> List<Text> { tab.texts(css("#flexing .shakes > span")) }

fn misses_only_the_shake(tab: BrowserTab) -> Bool {
  unmet = tab.texts(css("#flexing .unmet"))
  verdict(tab, "flexing") == "Not yet"
    and unmet.size == 1
    and unmet[0].starts_with("Shakes 0.070 mm or less")
}

test "the first order's winner shakes too much for the second" {
  tab = open_still()
  build(tab, "challenge", Machine(cam_of(:harmonic, 130, 60, 130), 600, 6))
  tab.click("Use my machine from above")
  expect misses_only_the_shake(tab)
  expect tab.texts(css("#flexing .met")) == [
    "450 rpm or more",
    "Holds for 60° or more",
    "Rests for 40° or more",
    "Never jumps",
    "Peak of 280 N or less",
  ]
}

test "the second order goes by the worst of three levers, wherever the slider is" {
  tab = open_still()
  build(tab, "flexing", Machine(cam_of(:cycloidal, 140, 60, 110), 450, 6))
  for lever in [65, 30] {
    set(tab, "flexing", "Lever frequency", lever)
    expect shakes(tab) == ["70 Hz 0.058 mm", "80 Hz 0.051 mm", "90 Hz 0.042 mm"]
    expect verdict(tab, "flexing") == "Ship it!" and tab.count(css("#flexing .met")) == 6
  }

  expect tab.has_text(css("#challenge .checklist"), "Not yet")

  pick(tab, "flexing", :parabolic)
  set(tab, "flexing", "Lever frequency", 80)
  expect summary(tab, "flexing", "flex") == "shake: 0.051 mm" and misses_only_the_shake(tab)
  expect shakes(tab) == ["70 Hz 0.211 mm", "80 Hz 0.051 mm", "90 Hz 0.169 mm"]

  build(tab, "flexing", Machine(cam_of(:polynomial, 146, 60, 101), 450, 7))
  expect verdict(tab, "flexing") == "Ship it!"
}

test "a shake that's shown as 0.070 mm passes, and no hold fails" {
  tab = open_still()
  build(tab, "flexing", Machine(cam_of(:polynomial, 139, 60, 100), 470, 7))
  expect shakes(tab)[2] == "90 Hz 0.070 mm" and verdict(tab, "flexing") == "Ship it!"
  set(tab, "flexing", "Hold", 0)
  expect shakes(tab) == ["70 Hz no hold", "80 Hz no hold", "90 Hz no hold"]
  expect tab.count(css("#flexing .unmet .shakes")) == 1 and verdict(tab, "flexing") == "Not yet"
}

test "the hint is folded until it's asked for" {
  tab = open_still()
  expect not tab.is_visible(css("#flexing details p"))
  tab.click(css("#flexing summary"))
  expect tab.is_visible(css("#flexing details p"))
}

test "the figure fits, and its controls stay put, for the longest and the shortest readings" {
  set_time_limit(120s)
  tab = open_still()
  widths = [340, 360, 390, 460, 500, 620, 800, 801, 860, 940, 1020, 1280]
  before = control_places(tab, "flexing", widths)
  set(tab, "flexing", "Lever frequency", 120)
  for (rise, hold, fall, rpm, spring) in [
    (30, 160, 120, 800, 2), (330, 0, 30, 100, 24), (140, 60, 110, 450, 6),
  ] {
    build(tab, "flexing", Machine(cam_of(:cycloidal, rise, hold, fall), rpm, spring))
    expect control_places(tab, "flexing", widths) == before
  }
}

test "a throw that turns on the moment of a landing has the small print's height and shake" {
  tab = open_still()
  (rpm, height, turns, shake) = each((749, "70.8", 2, 74.9), (739, "109.7", 4, 117.8))
  for chapter in ["flexing", "challenge"] {
    build(tab, chapter, Machine(cam_of(:harmonic, 31, 293, 31), rpm, 2))
    expect summary(tab, chapter, "height") == "jumps by {height} mm"
    expect tab.texts(css("#{chapter} .key-flight")) == ["The follower's flight, over {turns} turns"]
  }

  expect shown_shake(tab).is_near(shake, 0.1)
  tab.click("Copy the numbers")
  expect tab.copied()?.lines().size == 1 + 360 * turns
}

test "a long hold before a short return is kept, and its one throw has its height and shake" {
  tab = open_still()
  build(tab, "flexing", Machine(cam_of(:harmonic, 31, 287, 37), 592, 2))
  expect phases(tab, "flexing") == ["31°", "287°", "37°", "5°"]
  expect summary(tab, "flexing", "height") == "jumps by 69.2 mm"
  expect shown_shake(tab).is_near(73.2, 0.1)
}

test "a slow cycloid leaves the stiffest lever still, on the seal line and at rest" {
  tab = open_still()
  pick(tab, "flexing", :cycloidal)
  set(tab, "flexing", "Machine speed", 100)
  set(tab, "flexing", "Lever frequency", 120)
  expect summary(tab, "flexing", "flex") == "shake: 0.000 mm"
  for (degrees, words) in [(140, "jaw on the line"), (350, "jaw 20.000 mm below")] {
    set(tab, "flexing", "Cam angle", degrees)
    expect tab.texts(css("#flexing .offset")) == [words]
  }
}
