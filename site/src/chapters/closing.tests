import test_tabs { BrowserTab, css, wait }
import ../rules/laws { Law }
import ../rules/machines { Machine }
import ../rules/samples { cam_of, timing_of }
import ../page_helpers { column, open_still, pick, retime, run_up, set }

with test_tabs

// The peaks are the handbooks' factors times 160 mm/s and 1.28 m/s².
test "the table compares the laws on the reader's timing, and keeps the answer until it's earned" {
  tab = open_still()
  set(tab, "reshaping", "Rise", 45)
  wait(300ms)
  expect column(tab, 2) == ["160 mm/s", "320 mm/s", "251 mm/s", "300 mm/s", "320 mm/s"]
  expect column(tab, 3) == ["impact", "5.12 m/s²", "6.32 m/s²", "7.39 m/s²", "8.04 m/s²"]
  expect column(tab, 4) == List<Text>.filled(5, "Guess first")
  tab.click("Show it anyway")
  expect column(tab, 4) == ["any speed", "168 rpm", "185 rpm", "167 rpm", "159 rpm"]
  expect column(tab, 5)
    == ["as a blow", "in sudden steps", "in sudden steps", "gradually", "gradually"]
}

test "sorting by acceleration doesn't rank an impact as the gentlest" {
  tab = open_still()
  tab.click("Peak acceleration")
  expect column(tab, 1)
    == ["Parabolic", "Harmonic", "3-4-5 polynomial", "Cycloidal", "Straight ramp"]
}

test "sorting by the hardest acceleration puts the impact first" {
  tab = open_still()
  for _ in 0..2 { tab.click("Peak acceleration") }
  expect column(tab, 3) == ["impact", "2.01 m/s²", "1.85 m/s²", "1.58 m/s²", "1.28 m/s²"]
}

// How a reader would rank a cell. Any other words have to be given a place here.
fn amount(cell: Str) -> F64 {
  match cell {
    "impact" => 1e9
    "any speed" | "no hold" => 0.0
    else => cell.cut(' ').0.to_float() else panic("a cell that can be sorted has no rank")
  }
}

test "each column that can be sorted goes by what it shows, both up and down" {
  set_time_limit(120s)
  tab = open_still()
  tab.click("Show it anyway")
  set(tab, "reshaping", "Rise", each(30, 90, 330))
  wait(300ms)
  headings = tab.texts(css("#closing th button"))
  expect headings.size >= 3
  for heading in headings {
    place = tab.texts(css("#closing thead th")).find(heading) else panic("it has no column")
    tab.click(heading)
    upward = column(tab, place + 1).map(amount)
    expect upward == upward.sorted()
    tab.click(heading)
    expect column(tab, place + 1).map(amount) == upward.reversed()
  }
}

const usual_order: List<Text> = [
  "Straight ramp", "Parabolic", "Harmonic", "3-4-5 polynomial", "Cycloidal",
]

test "the jump speeds don't sort while they're hidden, and sort again when they return" {
  tab = open_still()
  heading = css("#closing thead th:nth-child(4)")
  tab.click(heading)
  expect column(tab, 1) == usual_order

  run_up(tab)
  tab.click("Jumps at")
  lowest_first: List<Text> = [
    "Straight ramp", "Cycloidal", "3-4-5 polynomial", "Parabolic", "Harmonic",
  ]
  expect column(tab, 1) == lowest_first

  set(tab, "reshaping", "Rise", 45)
  wait(300ms)
  expect column(tab, 1) == usual_order and tab.attribute(heading, "aria-sort") != "ascending"
  run_up(tab)
  expect column(tab, 1) == lowest_first and tab.attribute(heading, "aria-sort") == "ascending"
}

// Rows that look the same in the sorted columns have to stay in their usual order. The parabola and
// the cycloid have one peak speed, so a hidden second key would show there.
fn check_visible_order(tab: BrowserTab, number: Int) {
  (laws, cells) = (column(tab, 1), column(tab, number))
  for i in 1..laws.size {
    if cells[i - 1] == cells[i] {
      expect (usual_order.find(laws[i - 1]) else 5) < (usual_order.find(laws[i]) else 0)
    }
  }
}

test "no heading, and no choice on a phone, orders the rows by something that isn't shown" {
  set_time_limit(120s)
  tab = open_still()
  headings = tab.texts(css("#closing thead th"))
  for heading in tab.texts(css("#closing th button")) {
    for _ in 0..2 {
      tab.click(heading)
      check_visible_order(tab, (headings.find(heading) else panic("it has no column")) + 1)
    }
  }

  tab.resize(390, 800)
  expect tab.texts(css("#closing option")) == [
    "Default order",
    "Peak speed, ascending",
    "Peak speed, descending",
    "Peak acceleration, ascending",
    "Peak acceleration, descending",
    "Shake, ascending",
    "Shake, descending",
  ]
}

test "a hidden jump speed doesn't settle another column's ties" {
  tab = open_still()
  run_up(tab)
  tab.click("Peak speed")
  tab.press_in("Jumps at", "shift+enter")
  expect column(tab, 1)[3..] == ["Cycloidal", "Parabolic"]

  set(tab, "reshaping", "Rise", 45)
  wait(300ms)
  expect column(tab, 2) == ["160 mm/s", "251 mm/s", "300 mm/s", "320 mm/s", "320 mm/s"]
  check_visible_order(tab, 2)
}

test "the shakes show before a guess, sort, and follow the reader's timing" {
  tab = open_still()
  expect column(tab, 6) == ["0.420 mm", "0.015 mm", "0.026 mm", "0.005 mm", "0.003 mm"]
  expect column(tab, 4) == List<Text>.filled(5, "Guess first")
  expect tab.has_text(css("#closing figcaption"), "60° hold, at 100 rpm, 4 N/mm and 65 Hz.")
  tab.click(css("#closing th button", text: "Shake"))
  expect column(tab, 1)
    == ["Cycloidal", "3-4-5 polynomial", "Parabolic", "Harmonic", "Straight ramp"]

  tab.reload()
  set(tab, "reshaping", "Rise", 45)
  wait(300ms)
  expect column(tab, 6) == ["0.985 mm", "0.174 mm", "0.121 mm", "0.031 mm", "0.023 mm"]
  set(tab, "reshaping", "Hold", 0)
  wait(300ms)
  expect column(tab, 6) == List<Text>.filled(5, "no hold")
}

test "no smooth cam jumps at the speed of the shakes, even with the shortest strokes" {
  for law in Law.all {
    expect Machine(cam_of(law, 30, 60, 30), shake_rpm, 4).lost.is_empty() == (law != :ramp)
  }
}

test "every column is in the figure without scrolling, at any width" {
  tab = open_still()
  tab.click("Show it anyway")
  set(tab, "reshaping", "Rise", 30)
  wait(300ms)
  for width in [340, 480, 600, 641, 700, 769, 801, 1280] {
    tab.resize(width, 800)
    panel = tab.bounding_box(css("#closing figure"))
    for cell in tab.bounding_boxes(css("#closing td")) {
      expect cell.x + cell.width <= panel.x + panel.width
    }
  }
}

test "the closing words and the small print take in the lever" {
  tab = open_still()
  expect tab.has_text(css("#closing"), "On a soft lever the cycloid can shake far more")
  expect tab.has_text(css(".small-print"), "5% of critical damping")
}

// This cam is one whole cosine wave, so its acceleration has no step.
test "how the load arrives is said of the law, whatever the timing" {
  tab = open_still()
  tab.click("Show it anyway")
  pick(tab, "reshaping", :harmonic)
  retime(tab, "reshaping", timing_of(180, 0, 180))
  wait(300ms)
  expect tab.texts(css("#reshaping .finding"))
    == ["Your 180° rise has 0.5× the speed of a 90° one, and 0.25× the acceleration."]
  expect tab.texts(css("#closing tbody tr:nth-child(3) > *"))
    == ["Harmonic", "63 mm/s", "0.39 m/s²", "740 rpm", "in sudden steps", "no hold"]
}

test "a sort that's chosen while the jump speeds are hidden is kept when they return" {
  tab = open_still()
  run_up(tab)
  tab.click("Jumps at")
  tab.click("Guess again")
  tab.click("Peak acceleration")
  run_up(tab)
  expect column(tab, 4) == ["336 rpm", "370 rpm", "334 rpm", "317 rpm", "any speed"]
}
