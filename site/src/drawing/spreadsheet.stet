// A machine's numbers, as text that a spreadsheet pastes into rows and columns.
import ../rules/machines { Machine }
import ../rules/readings { Load, Reading }
import ./units

const headings = "Angle (deg)\tHeight (mm)\tSpeed (mm/s)\tAcceleration (m/s2)\tForce (N)\n"

pub fn text(machine: Machine) -> Text {
  var rows: Text = headings
  for degree, reading in readings.each_degree(machine) {
    rows.add(row(degree, reading, machine.rpm))
  }

  rows
}

fn row(degree: Int, reading: Reading, rpm: Int) -> Text {
  claim if reading.load == :impact { result.ends_with("\timpact\timpact\n") }

  height = cell(units.millimeters(F64(reading.height)), 3)
  speed = cell(units.millimeters_a_second(reading.velocity, rpm), 1)
  "{degree}\t{height}\t{speed}\t{load_cells(reading.load, rpm)}\n"
}

fn load_cells(load: Load, rpm: Int) -> Text {
  :finite(acceleration, force) = load else return "impact\timpact"
  "{cell(units.meters_a_second_squared(acceleration, rpm), 2)}\t{cell(units.newtons(force), 1)}"
}

// Without `round_to`, a tiny negative number would keep its minus.
fn cell(value: F64, places: Int) -> Text {
  require 0 <= places <= 15

  value.round_to(places).to_fixed(places)
}
