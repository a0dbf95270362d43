// A slow model of the page's small print. It takes nothing from a machine but its settings, and
// knows nothing of steps, marks or landings. Distances are in micrometers.
import math { pi, tau }
import ./cams { Cam }
import ./laws { Law }
import ./levers { Hertz, Jaw }
import ./machines { Machine }
import ./samples { Rebounder, RunningMachine, WildMachine }

// How many heights the model gives for each half degree.
pub const slices = 32

table risen(law: Law, x: F64) -> F64 {
  :ramp       | _ => x
  :parabolic  | _ => if x < 0.5 { 2.0 * x * x } else { 1.0 - 2.0 * (1.0 - x) * (1.0 - x) }
  :harmonic   | _ => (1.0 - (pi * x).cos()) / 2.0
  :polynomial | _ => x * x * x * (10.0 - 15.0 * x + 6.0 * x * x)
  :cycloidal  | _ => x - (tau * x).sin() / tau
}

pub fn modeled_lift(cam: Cam, degrees: F64) -> F64 {
  (rise, hold, fall) = (F64(cam.timing.rise), F64(cam.timing.hold), F64(cam.timing.fall))
  x = min(degrees / rise, (rise + hold + fall - degrees) / fall)
  20_000.0 * if x <= 0.0 { 0.0 } else if x >= 1.0 { 1.0 } else { risen(cam.law, x) }
}

// The follower's height at each slice of the turns that it ends up repeating, or none if that takes
// over 60 turns. Each slice is worked out in `ticks` parts. In each the follower goes where its
// spring takes it, unless the cam is in the way.
fn settled_follower(machine: Machine, ticks: Int) -> List<F64>? {
  ticks_a_degree = 2 * slices * ticks
  lifts = List.filled_by(
    360 * ticks_a_degree,
    tick => modeled_lift(machine.cam, F64(tick) / F64(ticks_a_degree)),
  )

  seconds = 1.0 / F64(6 * machine.rpm * ticks_a_degree)
  pull = F64(machine.spring) * 1000.0 / 2.0 * seconds * seconds
  var heights = List<F64>(), starts = List<(F64, F64)>(), height = 0.0, climb = 0.0
  for _ in 0..60 {
    if starts.find((height, climb)) is some(turn) { return heights[(turn * 720 * slices)..] }
    starts.push((height, climb))
    for tick, lift in lifts {
      climb = max(climb - pull * (height + 10_000.0), lift - height)
      height = max(height + climb, lift)
      if tick % ticks == 0 { heights.push(height) }
    }
  }

  none
}

// The jaw's height at each step, for a follower's height at each slice. It runs from a standstill
// until the start has been forgotten. Its acceleration is the pull of the lever and its damping,
// with every rate of change taken from the slices on either side.
pub fn modeled_jaw(follower: [F64], rpm: Int, hertz: Int) -> List<F64> {
  seconds = 1.0 / F64(12 * rpm * slices)
  swept = tau * F64(hertz) * seconds
  laps = (12.0 / (0.05 * swept * F64(follower.size))).ceil().to_int_clamped() + 1
  var heights = List.filled(follower.size / slices, 0.0), before = 0.0, now = 0.0
  for _ in 0..laps {
    for slice, height in follower {
      if slice % slices == 0 { heights[slice / slices] = now }
      earlier = follower[(slice + follower.size - 1) % follower.size]
      later = follower[(slice + 1) % follower.size]
      pull = swept * swept * (height - now) + 0.05 * swept * (later - earlier + before)
      (before, now) = (now, (2.0 * now - before + pull) / (1.0 + 0.05 * swept))
    }
  }

  heights
}

// The jaw's greatest distance from the seal line in any hold.
pub fn modeled_shake(cam: Cam, jaw: [F64]) -> F64 {
  var most = 0.0
  for step, height in jaw {
    if 2 * cam.timing.rise <= step % 720 <= 2 * (cam.timing.rise + cam.timing.hold) {
      most = max(most, (height - 20_000.0).abs())
    }
  }

  if cam.timing.hold > 0 { most } else { 0.0 }
}

data Figures { throw: F64, shake: F64 }

fn modeled_figures(machine: Machine, hertz: Hertz, ticks: Int) -> Figures? {
  follower = try settled_follower(machine, ticks)
  var throw = 0.0
  for slice, height in follower {
    degrees = F64(slice % (720 * slices)) / F64(2 * slices)
    throw = max(throw, height - modeled_lift(machine.cam, degrees))
  }

  Figures { throw, shake: modeled_shake(machine.cam, modeled_jaw(follower, machine.rpm, hertz)) }
}

// The page may be off by 2%, or by 0.2 mm of a throw and 0.01 mm of a shake. `share` scales that.
fn Figures.agree_with(self, right: Figures, share: F64 = 1.0) -> Bool {
  @throw.is_near(right.throw, share * max(right.throw * 0.02, 200.0))
    and @shake.is_near(right.shake, share * max(right.shake * 0.02, 10.0))
}

fn check_figures(machine: Machine, hertz: Hertz) {
  shown = Figures { throw: machine.widest_gap(), shake: F64(Jaw(machine, hertz).shake() else 0) }
  quick = modeled_figures(machine, hertz, 4) else return
  if shown.agree_with(quick) { return }

  // A touchy bounce has no right figures, since they change with how finely it's worked out.
  fine = modeled_figures(machine, hertz, 64) else return
  expect shown.agree_with(fine) or not quick.agree_with(fine, share: 0.5)
}

test "a throw and its shake are the small print's" (drawn: RunningMachine, hertz: Hertz) {
  set_time_limit(120s)
  check_figures(drawn.machine(), hertz)
}

test "a throw that outlasts a turn, and its shake, are the small print's" (
  wild: WildMachine,
  hertz: Hertz,
) {
  set_time_limit(120s)
  check_figures(wild.machine(), hertz)
}

test "a throw from a landing, and its shake, are the small print's" (
  drawn: Rebounder,
  hertz: Hertz,
) {
  set_time_limit(120s)
  check_figures(drawn.machine(), hertz)
}

test "the model settles, and on the figures that two other programs gave" {
  cam = samples.cam_of(:harmonic, 31, 293, 31)
  (rpm, throw, shake) = each((749, 70_800.0, 74_900.0), (739, 109_700.0, 117_800.0))
  figures = modeled_figures(Machine(cam, rpm, 2), 65, 4) else panic("it never settled")
  expect figures.agree_with(Figures { throw, shake }, share: 0.5)
}
