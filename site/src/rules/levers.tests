import ./cams { Cam }
import ./contact { Stiffness }
import ./laws { Law }
import ./samples { AnyCam, Running, WildMachine, cam_of }

fn shake_of(law: Law, rpm: Running, spring: Stiffness, hertz: Hertz) -> Int? {
  Jaw(Machine(cam_of(law, 90, 60, 120), rpm, spring), hertz).shake()
}

// The ticket has 0.336 mm for the last, give or take 2%. A fine integration gives 335.46 µm.
test shake_of {
  :harmonic, 300, 4, 65   => 270
  :parabolic, 300, 4, 65  => 381
  :polynomial, 300, 4, 65 => 168
  :cycloidal, 300, 4, 65  => 105
  :ramp, 300, 4, 65       => 2316
  :parabolic, 300, 4, 80  => 20
  :cycloidal, 300, 4, 80  => 33
  :cycloidal, 300, 4, 30  => 2857
  :harmonic, 300, 4, 30   => 86
  :cycloidal, 400, 4, 65  => 2603
  :cycloidal, 400, 7, 65  => 335
}

test "ringing builds up from turn to turn" {
  machine = Machine(cam_of(:harmonic, 130, 60, 130), 600, 6)
  expect Jaw(machine, 65).shake() == 229 and Jaw(machine, 30).shake() == 11_603
}

test "a hold of 0° has no shake, and a hold of 1° has" {
  expect Jaw(Machine(cam_of(:harmonic, 90, 0, 120), 300, 4), 65).shake() is none
  expect Jaw(Machine(cam_of(:harmonic, 90, 1, 120), 300, 4), 65).shake() is not none
}

// The rest of this file is a slow model. It knows only where the follower is at each moment, and
// runs the jaw from a standstill in small slices of time, until the start has been forgotten.
const slices = 32

fn modeled_lift(cam: Cam, slice: Int) -> F64 {
  (at, degree, shares) = (slice % (720 * slices), 2 * slices, cam.timing)
  (done, total) = if at < shares.end(:hold) * degree {
    (min(at, shares.rise * degree), shares.rise * degree)
  } else {
    (max(shares.end(:fall) * degree - at, 0), shares.fall * degree)
  }

  F64(cam.law.shape(done, total, 2 * done < total).height) / 50.0
}

// The follower's height at each slice of a journey. A thrown one swings on its spring, unless the
// cam is in its way.
fn modeled_follower(machine: Machine) -> List<F64> {
  size = machine.journey.size
  frequency = (500.0 * F64(machine.spring)).sqrt()
  var heights = List.filled_by(size * slices, slice => modeled_lift(machine.cam, slice))
  for thrown_at, follower in machine.journey {
    if follower is :flying(_) { continue }
    squeeze = modeled_lift(machine.cam, thrown_at * slices) + 10_000.0
    reach = F64(machine.motion(thrown_at).velocity.before * machine.rpm) / 60.0 / frequency
    var step = thrown_at
    while machine.journey[(step + 1) % size] is not :riding {
      for slice in (step * slices)..((step + 1) * slices) {
        angle = frequency * F64(slice - thrown_at * slices) / F64(12 * machine.rpm * slices)
        edit height = heights[slice % (size * slices)]
        height = max(height, squeeze * angle.cos() + reach * angle.sin() - 10_000.0)
      }

      step += 1
      if machine.journey[step % size] is :landing { break }
    }
  }

  heights
}

// The jaw's height at each step. Its acceleration is the pull of the lever and its damping, with
// every rate of change taken from the slices on either side.
fn modeled_jaw(machine: Machine, hertz: Int) -> List<F64> {
  follower = modeled_follower(machine)
  seconds = 1.0 / F64(12 * machine.rpm * slices)
  swept = tau * F64(hertz) * seconds
  laps = (12.0 / (0.05 * swept * F64(follower.size))).ceil().to_int_clamped() + 1
  var heights = List.filled(machine.journey.size, 0.0), before = 0.0, now = 0.0
  for _ in 0..laps {
    for slice, height in follower {
      if slice % slices == 0 { heights[slice / slices] = now }
      earlier = follower[(slice + follower.size - 1) % follower.size]
      later = follower[(slice + 1) % follower.size]
      pull = swept * swept * (height - now) + 0.05 * swept * (later - earlier + before)
      (before, now) = (now, (2.0 * now - before + pull) / (1.0 + 0.05 * swept))
    }
  }

  heights
}

// The two agree within 2 µm, or 0.5% of the greatest flex.
fn check_jaw(machine: Machine, hertz: Hertz) {
  (jaw, modeled) = (Jaw(machine, hertz), modeled_jaw(machine, hertz))
  slack = max((jaw.flex.map(flex => flex.abs()).max() else 0.0) / 200.0, 2.0)
  timing = machine.cam.timing
  var most = 0.0
  for step, height in modeled {
    expect F64(jaw.height(step)).is_near(height, slack)
    if F64(timing.rise) <= F64(step % 720) / 2.0 <= F64(timing.rise + timing.hold) {
      most = max(most, (height - 20_000.0).abs())
    }
  }

  if timing.hold > 0 {
    expect F64(jaw.shake() else -99).is_near(most, max(most / 100.0, 2.0))
  }
}

test "the jaw moves as the slow model's does" (
  drawn: AnyCam,
  rpm: Running,
  spring: Stiffness,
  hertz: Hertz,
) {
  set_time_limit(120s)
  check_jaw(Machine(drawn.cam(), rpm, spring), hertz)
}

test "so it does through a bounce of several turns" (wild: WildMachine, hertz: Hertz) {
  set_time_limit(120s)
  check_jaw(wild.machine(), hertz)
}

// The long ramp's hop is over in a quarter of a step, and the late return lands on 0° exactly.
test "so it does for the shortest hop, the highest throw and a landing as the turn begins" {
  hertz = each(30, 120)
  check_jaw(Machine(cam_of(:ramp, 300, 30, 30), 100, 24), hertz)
  check_jaw(Machine(cam_of(:cycloidal, 30, 60, 120), 800, 2), hertz)
  check_jaw(Machine(cam_of(:ramp, 200, 130, 30), 181, 4), hertz)
}

// The flex is some 20 mm here, and all but cancels the follower's flight for the one degree of
// hold.
test "a small shake is right even when it's what's left of a large flex" {
  check_jaw(Machine(cam_of(:polynomial, 30, 1, 30), 684, 18), 32)
}

test "ringing carries through the longest bounce that a search has found" {
  machine = Machine(cam_of(:parabolic, 72, 199, 30), 794, 2)
  expect machine.turns() == 4
  check_jaw(machine, 30)
}
