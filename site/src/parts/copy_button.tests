import tasks
import test_tabs { BrowserTab, css, wait }
import ../page_helpers { button, control, control_places, open_still, pick, set, settings }

with test_tabs

const copy_button = "Copy the numbers"

fn notice(tab: BrowserTab) -> Text { tab.texts(css("#challenge .copy [role='status']")).join("") }

// The clipboard's rows at these angles, with commas in place of tabs.
fn copied_rows(tab: BrowserTab, angles: [Int]) -> List<Text> {
  rows = (tab.copied() else panic("nothing was copied")).replace("\t", ", ")
  angles.map(degree => Text(rows.lines()[degree + 1]))
}

test "the table has its headings, and then a row for each degree" {
  tab = open_still()
  set(tab, "challenge", "Machine speed", 300)
  expect notice(tab) == "" and tab.copied() is none
  tab.click(copy_button)
  expect notice(tab) == "Copied."

  table = tab.copied() else ""
  expect table.starts_with(
    "Angle (deg)\tHeight (mm)\tSpeed (mm/s)\tAcceleration (m/s2)\tForce (N)\n"
  )
  expect table.lines().size == 361 and table.lines().all(row => row.split('\t').list().size == 5)
  expect table.ends_with("\n359\t0.000\t0.0\t0.00\t40.0\n")
  expect copied_rows(tab, [0, 20, 70, 120, 180, 210]) == [
    "0, 0.000, 0.0, 0.00, 40.0",
    "20, 1.310, 330.5, 49.50, 144.2",
    "70, 18.690, 330.5, -49.50, 15.8",
    "120, 20.000, 0.0, 0.00, 120.0",
    "180, 18.183, -300.0, -28.27, 56.2",
    "210, 10.000, -600.0, 0.00, 80.0",
  ]
}

test "where the acceleration steps, a row has the value just after" {
  tab = open_still()
  set(tab, "challenge", "Machine speed", 300)
  pick(tab, "challenge", :harmonic)
  tab.click(copy_button)
  expect copied_rows(tab, [0, 89, 90, 150]) == [
    "0, 0.000, 0.0, 39.48, 119.0",
    "89, 19.994, 21.9, -39.45, 41.1",
    "90, 20.000, 0.0, 0.00, 120.0",
    "150, 20.000, 0.0, -22.21, 75.6",
  ]

  // The height at 44° is really 9.56049 mm, which a law's millionths make 9.5605, and so 9.561.
  pick(tab, "challenge", :parabolic)
  tab.click(copy_button)
  expect copied_rows(tab, [44, 45])
    == ["44, 9.561, 782.2, 32.00, 142.2", "45, 10.000, 800.0, -32.00, 16.0"]
}

test "a bounce of two turns is copied whole, with a row flagged for each arrow on the chart" {
  tab = open_still()
  set(tab, "challenge", "Rise", 30)
  set(tab, "challenge", "Spring stiffness", 2)
  set(tab, "challenge", "Machine speed", 800)
  set(tab, "challenge", "Cam angle", 400)
  tab.click(copy_button)
  table = tab.copied() else ""
  expect table.lines().size == 721 and tab.count(css("#challenge .impact")) == 2
  expect table.lines().filter(row => row.ends_with("\timpact\timpact")).map(row => row.cut('\t').0)
    == ["455", "638"]
  expect copied_rows(tab, [360]) == ["360, 131.605, -4616.1, -141.61, 0.0"]
}

test "a new machine isn't copied until the next press, which changes no setting" {
  tab = open_still()
  set(tab, "challenge", "Spring stiffness", 16)
  tab.click(copy_button)
  expect copied_rows(tab, [45]) == ["45, 10.000, 1600.0, 0.00, 320.0"] and notice(tab) == "Copied."

  first = tab.copied()
  pick(tab, "challenge", :harmonic)
  set(tab, "challenge", "Rise", 130)
  set(tab, "challenge", "Return", 130)
  set(tab, "challenge", "Spring stiffness", 6)
  expect notice(tab) == "" and tab.copied() == first and tab.is_visible("Ship it!")

  tab.click(copy_button)
  expect copied_rows(tab, [0, 65])
    == ["0, 0.000, 0.0, 75.69, 211.4", "65, 10.000, 870.0, 0.00, 120.0"]
  expect tab.is_visible("Ship it!")
  expect settings(tab, "challenge") == "130°, 60°, 130°, 40°, 6 N/mm, 600 rpm, Harmonic"
}

test "the keyboard copies from 0°, and a paused machine stays where it is" {
  tab = open_still()
  tab.click(control("challenge", "Play"))
  pick(tab, "challenge", :polynomial)
  set(tab, "challenge", "Machine speed", 10)
  tab.click(control("challenge", "Pause"))
  set(tab, "challenge", "Cam angle", 200)
  for _ in 0..12 { tab.press("tab") }
  expect tab.is_focused(copy_button)

  tab.press("enter")
  wait(1s)
  expect copied_rows(tab, [0, 45]) == ["0, 0.000, 0.0, 0.00, 40.0", "45, 10.000, 25.0, 0.00, 80.0"]
  expect notice(tab) == "Copied." and tab.is_focused(copy_button)
  expect tab.texts(css("#challenge .angle")) == ["200°"]
  expect tab.is_visible(control("challenge", "Play"))
}

test "a running machine goes on running, and its message stays" {
  tab = open_still()
  tab.click(control("challenge", "Play"))
  tab.click(copy_button)
  angle = tab.value(control("challenge", "Cam angle"))
  wait(500ms)
  expect tab.value(control("challenge", "Cam angle")) != angle and notice(tab) == "Copied."
}

test "the message goes for good when any setting changes, and only then" {
  tab = open_still()
  for (label, usual) in [
    ("Rise", 90), ("Hold", 60), ("Return", 120), ("Spring stiffness", 4), ("Machine speed", 600),
  ] {
    tab.click(copy_button)
    expect notice(tab) == "Copied."
    set(tab, "challenge", label, usual + 1)
    expect notice(tab) == ""
    set(tab, "challenge", label, usual)
    expect notice(tab) == ""
  }

  tab.click(copy_button)
  pick(tab, "challenge", :cycloidal)
  tab.click(button("challenge", "Start over"))
  set(tab, "challenge", "Cam angle", 10)
  expect notice(tab) == "Copied."
  pick(tab, "challenge", :harmonic)
  expect notice(tab) == ""
}

// A browser that takes a second to refuse.
type Refusing {}

Refusing is Copier {
  fn write(self, _text: Str) -> Copier.write {
    _ = tasks.sleep(1s)
    :refused
  }
}

const widths = [1280, 801, 390, 340]

test "a refusal is said beside the button, and moves no control" with Copier = Refusing {} {
  tab = open_still()
  set(tab, "challenge", "Machine speed", 300)
  before = control_places(tab, "challenge", widths)
  tab.click(copy_button)
  expect notice(tab) == "This browser wouldn't copy it." and not tab.is_visible("Copied.")
  expect control_places(tab, "challenge", widths) == before

  (pressed, said) = (tab.bounding_box(copy_button), tab.bounding_box(css("#challenge .copy p")))
  expect said.x > pressed.x + pressed.width and (said.y - pressed.y).abs() < pressed.height

  set(tab, "challenge", "Machine speed", 301)
  expect notice(tab) == ""
}

test "a success moves no control either" {
  tab = open_still()
  before = control_places(tab, "challenge", widths)
  tab.click(copy_button)
  expect notice(tab) == "Copied." and control_places(tab, "challenge", widths) == before
}

test "each press is answered afresh, unless the machine changes first" with Copier = Refusing {} {
  tab = open_still()
  tab.click(copy_button)
  expect notice(tab) == "This browser wouldn't copy it."

  // A click waits for the browser's answer, so the change has to come from another task.
  tasks.all(
    () => tab.click(copy_button),
    () => {
      _ = tasks.sleep(500ms)
      expect notice(tab) == ""
      set(tab, "challenge", "Machine speed", 300)
    },
  )
  wait(2s)
  expect notice(tab) == ""
}
