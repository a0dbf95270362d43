// The motion laws, which are five ways to cover the same distance in the same time.
import math { pi, tau }

pub table Law | label: Str {
  ramp        | "Straight ramp"
  parabolic   | "Parabolic"
  harmonic    | "Harmonic"
  polynomial  | "3-4-5 polynomial"
  cycloidal   | "Cycloidal"
}

// A point on a rise of height 1 that takes time 1, with its first and second derivatives.
pub data Curve { height: F64, slope: F64, bend: F64 }

// The same in millionths, so that all the arithmetic from here to the contact force is on whole
// numbers.
pub data Shape { height: Int, slope: Int, bend: Int }

pub const million = 1_000_000

// The shape when `done` of the rise's `total` steps have passed.
pub fn Law.shape(self, done: Int, total: Int, is_first_half: Bool) -> Shape {
  claim if self == :ramp { result.slope == million }

  Curve { height, slope, bend } = @curve(F64(done) / F64(total), is_first_half)
  Shape { height: millionths(height), slope: millionths(slope), bend: millionths(bend) }
}

// The curve at time `x`. A parabola's bend flips at its middle, so `is_first_half` says which side
// of that is meant.
pub fn Law.curve(self, x: F64, is_first_half: Bool) -> Curve {
  match self {
    :ramp => Curve { height: x, slope: 1.0, bend: 0.0 }
    :parabolic => parabolic(x, is_first_half)
    :harmonic => harmonic(x)
    :polynomial => polynomial(x)
    :cycloidal => cycloidal(x)
  }
}

fn parabolic(x: F64, is_first_half: Bool) -> Curve {
  if is_first_half {
    return Curve { height: 2.0 * x * x, slope: 4.0 * x, bend: 4.0 }
  }

  left = 1.0 - x
  Curve { height: 1.0 - 2.0 * left * left, slope: 4.0 * left, bend: -4.0 }
}

fn harmonic(x: F64) -> Curve {
  (cosine, sine) = ((pi * x).cos(), (pi * x).sin())
  Curve { height: (1.0 - cosine) / 2.0, slope: pi / 2.0 * sine, bend: pi * pi / 2.0 * cosine }
}

fn polynomial(x: F64) -> Curve {
  left = 1.0 - x
  height = 10.0 * x.powi(3) - 15.0 * x.powi(4) + 6.0 * x.powi(5)
  Curve { height, slope: 30.0 * x * x * left * left, bend: 60.0 * x * left * (left - x) }
}

fn cycloidal(x: F64) -> Curve {
  angle = tau * x
  Curve { height: x - angle.sin() / tau, slope: 1.0 - angle.cos(), bend: tau * angle.sin() }
}

fn millionths(value: F64) -> Int {
  (value * F64(million)).round().to_int() else panic("a motion law gave no number")
}
