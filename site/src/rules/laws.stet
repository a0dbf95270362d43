// The motion laws, which are five ways to cover the same distance in the same time.
import math { pi, tau }

pub table Law | label: Str {
  ramp        | "Straight ramp"
  parabolic   | "Parabolic"
  harmonic    | "Harmonic"
  polynomial  | "3-4-5 polynomial"
  cycloidal   | "Cycloidal"
}

// A point on a rise of height 1 that takes time 1, with its first and second derivatives. Each is
// in millionths, so that all the arithmetic from here to the contact force is on whole numbers.
pub data Shape { height: Int, slope: Int, bend: Int }

pub const million = 1_000_000

// The shape when `done` of the rise's `total` steps have passed. A parabola's bend flips at its
// middle, so `is_first_half` says which side of that is meant.
pub fn Law.shape(self, done: Int, total: Int, is_first_half: Bool) -> Shape {
  claim if self == :ramp { result.slope == million }

  x = F64(done) / F64(total)
  match self {
    :ramp => Shape { height: millionths(x), slope: million, bend: 0 }
    :parabolic => parabolic(x, is_first_half)
    :harmonic => harmonic(x)
    :polynomial => polynomial(x)
    :cycloidal => cycloidal(x)
  }
}

fn parabolic(x: F64, is_first_half: Bool) -> Shape {
  if is_first_half { return rounded(2.0 * x * x, 4.0 * x, 4.0) }
  left = 1.0 - x
  rounded(1.0 - 2.0 * left * left, 4.0 * left, -4.0)
}

fn harmonic(x: F64) -> Shape {
  angle = pi * x
  rounded((1.0 - angle.cos()) / 2.0, pi / 2.0 * angle.sin(), pi * pi / 2.0 * angle.cos())
}

fn polynomial(x: F64) -> Shape {
  left = 1.0 - x
  height = 10.0 * x.powi(3) - 15.0 * x.powi(4) + 6.0 * x.powi(5)
  rounded(height, 30.0 * x * x * left * left, 60.0 * x * left * (left - x))
}

fn cycloidal(x: F64) -> Shape {
  angle = tau * x
  rounded(x - angle.sin() / tau, 1.0 - angle.cos(), tau * angle.sin())
}

fn rounded(height: F64, slope: F64, bend: F64) -> Shape {
  Shape { height: millionths(height), slope: millionths(slope), bend: millionths(bend) }
}

fn millionths(value: F64) -> Int {
  (value * F64(million)).round().to_int() else panic("a motion law gave no number")
}
