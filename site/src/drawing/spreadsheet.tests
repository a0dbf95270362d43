import ../rules/samples { AnyMachine, WildMachine, cam_of }

// The rows at these angles, with commas in place of tabs.
fn rows_at(machine: Machine, angles: [Int]) -> List<Text> {
  rows = text(machine).replace("\t", ", ")
  angles.map(degree => Text(rows.lines()[degree + 1]))
}

test cell {
  -0.04, 1    => "0.0"
  -0.0, 3     => "0.000"
  -0.06, 1    => "-0.1"
  12_345.6, 2 => "12345.60"
}

// The ramp lets go at 400 mm/s with 30 mm of squeeze, and swings at √2000 radians a second. At 100°
// that has gone on for 1/180 s.
test "a flight has the follower's own numbers, and an impact has a word for its load" {
  expect rows_at(Machine(cam_of(:ramp, 90, 60, 120), 300, 4), [0, 1, 90, 100, 114, 115]) == [
    "0, 0.000, 400.0, impact, impact",
    "1, 0.222, 400.0, 0.00, 40.9",
    "90, 20.000, 400.0, impact, impact",
    "100, 21.278, 57.8, -62.56, 0.0",
    "114, 20.000, 0.0, impact, impact",
    "115, 20.000, 0.0, 0.00, 120.0",
  ]
}

// A 30° cycloid at 800 rpm lets go at 15.03°. The flight's rows are from its closed formula.
test "a bounce of two turns counts on from 360" {
  expect rows_at(Machine(cam_of(:cycloidal, 30, 60, 120), 800, 2), [16, 359, 360, 454, 638, 719])
    == [
      "16, 11.333, 6395.8, -21.33, 0.0",
      "359, 132.564, -4586.5, -142.56, 0.0",
      "360, 131.605, -4616.1, -141.61, 0.0",
      "454, 20.578, -6358.1, -30.58, 0.0",
      "638, 0.000, 0.0, impact, impact",
      "719, 0.000, 0.0, 0.00, 20.0",
    ]
}

fn is_plain_number(written: Str, places: Int) -> Bool {
  digits = written.strip_prefix("-") else written
  (whole, some(fraction)) = digits.cut('.') else return false
  number = "{whole}{fraction}".parse_digits(10) else return false
  not whole.is_empty() and fraction.size == places and (number > 0 or digits == written)
}

fn check_form(machine: Machine) {
  written = text(machine)
  rows = written.split('\n').list()
  expect rows[0] == "Angle (deg)\tHeight (mm)\tSpeed (mm/s)\tAcceleration (m/s2)\tForce (N)"
  expect rows.size == 360 * machine.turns() + 2 and rows[rows.size - 1] == ""

  flagged = machine.blows().map(blow => blow.step.ceil_div(2) % (360 * machine.turns()))
  for degree, line in rows[1..(rows.size - 1)] {
    [angle, height, speed, acceleration, force] =
      line.split('\t').list() else panic("a row hasn't five cells")
    expect angle == "{degree}" and is_plain_number(height, 3) and is_plain_number(speed, 1)
    if flagged.has(degree) {
      expect acceleration == "impact" and force == "impact"
    } else {
      expect is_plain_number(acceleration, 2) and is_plain_number(force, 1)
    }
  }
}

test "each degree has a row of plain numbers, but for the force chart's impacts" (
  drawn: AnyMachine,
) {
  check_form(drawn.machine())
}

test "each degree of a long bounce has a row of plain numbers, but for the force chart's impacts" (
  wild: WildMachine,
) {
  check_form(wild.machine())
}
