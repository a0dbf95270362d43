import ./cams { Cam }
import ./contact { Stiffness }
import ./laws { Law }
import ./samples { Running, RunningMachine, WildMachine, cam_of }
import ./small_print { modeled_jaw, modeled_lift, modeled_shake, slices }

fn shake_of(law: Law, rpm: Running, spring: Stiffness, hertz: Hertz) -> Int? {
  Jaw(Machine(cam_of(law, 90, 60, 120), rpm, spring), hertz).shake()
}

// The last is close to rounding up: a fine integration gives 335.46 µm.
test shake_of {
  :harmonic, 300, 4, 65   => 270
  :parabolic, 300, 4, 65  => 381
  :polynomial, 300, 4, 65 => 168
  :cycloidal, 300, 4, 65  => 105
  :ramp, 300, 4, 65       => 2316
  :parabolic, 300, 4, 80  => 20
  :cycloidal, 300, 4, 80  => 33
  :cycloidal, 300, 4, 30  => 2857
  :harmonic, 300, 4, 30   => 86
  :cycloidal, 400, 4, 65  => 2603
  :cycloidal, 400, 7, 65  => 335
}

test "ringing builds up from turn to turn" {
  machine = Machine(cam_of(:harmonic, 130, 60, 130), 600, 6)
  expect Jaw(machine, 65).shake() == 229 and Jaw(machine, 30).shake() == 11_603
}

test "a hold of 0° has no shake, and a hold of 1° has" {
  expect Jaw(Machine(cam_of(:harmonic, 90, 0, 120), 300, 4), 65).shake() is none
  expect Jaw(Machine(cam_of(:harmonic, 90, 1, 120), 300, 4), 65).shake() is not none
}

// The rest of this file gives the page's own follower to the slow model's jaw, so that the two jaws
// can be compared closely at every step.
fn lift_at(cam: Cam, slice: Int) -> F64 {
  modeled_lift(cam, F64(slice % (720 * slices)) / F64(2 * slices))
}

// The follower's height at each slice of a journey. A thrown one swings on its spring, unless the
// cam is in its way.
fn modeled_follower(machine: Machine) -> List<F64> {
  size = machine.journey.size
  var heights = List.filled_by(size * slices, slice => lift_at(machine.cam, slice))
  for step, follower in machine.journey {
    flight = follower.onward_flight() else continue
    next = machine.journey[(step + 1) % size]

    // One that has just landed has been in the air again since then.
    from = if follower is :thrown_again(share, _) { share - 1.0 } else { 0.0 }
    to = if next is :landed(share) | :thrown_again(share, _) { share } else { 1.0 }
    for slice in -slices..slices {
      steps = F64(slice) / F64(slices)
      if not (from <= steps < to) { continue }
      edit height = heights[(step * slices + slice).floor_mod(size * slices)]
      height = max(height, flight.after(steps, machine.rpm, machine.spring).height)
    }
  }

  heights
}

// The two agree within 2 µm, or 0.5% of the greatest flex.
fn check_jaw(machine: Machine, hertz: Hertz) {
  (jaw, modeled) = (Jaw(machine, hertz), modeled_jaw(modeled_follower(machine), machine.rpm, hertz))
  slack = max((jaw.flex.map(flex => flex.abs()).max() else 0.0) / 200.0, 2.0)
  for step, height in modeled { expect F64(jaw.height(step)).is_near(height, slack) }

  if machine.cam.timing.hold > 0 {
    most = modeled_shake(machine.cam, modeled)
    expect F64(jaw.shake() else -99).is_near(most, max(most / 100.0, 2.0))
  }
}

test "the jaw moves as the slow model's does" (drawn: RunningMachine, hertz: Hertz) {
  set_time_limit(120s)
  check_jaw(drawn.machine(), hertz)
}

test "the jaw moves as the slow model's does through a bounce of several turns" (
  wild: WildMachine,
  hertz: Hertz,
) {
  set_time_limit(120s)
  check_jaw(wild.machine(), hertz)
}

// The long ramp's hop is over in a quarter of a step, and the late return lands on 0° exactly.
test "the jaw moves as the slow model's does for the shortest hop, highest throw and a 0° landing" {
  hertz = each(30, 120)
  check_jaw(Machine(cam_of(:ramp, 300, 30, 30), 100, 24), hertz)
  check_jaw(Machine(cam_of(:cycloidal, 30, 60, 120), 800, 2), hertz)
  check_jaw(Machine(cam_of(:ramp, 200, 130, 30), 181, 4), hertz)
}

// The flex is some 20 mm here, and all but cancels the follower's flight for the one degree of
// hold.
test "a small shake is right even when it's what's left of a large flex" {
  check_jaw(Machine(cam_of(:polynomial, 30, 1, 30), 684, 18), 32)
}

test "ringing carries through a long bounce" {
  (rise, hold, fall, rpm, turns) = each((72, 199, 30, 794, 2), (59, 247, 37, 756, 13))
  machine = Machine(cam_of(:parabolic, rise, hold, fall), rpm, 2)
  expect machine.turns() == turns
  check_jaw(machine, 30)
}
