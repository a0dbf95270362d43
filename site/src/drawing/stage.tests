import ../rules/samples { AnyMachine, WildMachine }

// The proofs take it that a height is a number, and is under a meter.
fn check_fit(machine: Machine) {
  stage = Stage(machine)
  expect 20.0 <= stage.peak < 200.0
  for step in 0..machine.journey.size {
    lifted = machine.follower_height(step) / 1000.0
    expect 0.0 <= lifted <= stage.peak
    expect top < stage.place(-base_radius - lifted) < bottom
  }
}

test "the tip is in the picture at every step" (drawn: AnyMachine) { check_fit(drawn.machine()) }

test "the tip is in the picture at every step of a throw that outlasts a turn" (wild: WildMachine) {
  check_fit(wild.machine())
}
