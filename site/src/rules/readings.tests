import ./samples { AnyMachine, Rebounder, WildMachine, cam_of }

fn flagged(machine: Machine) -> List<Int> {
  readings = each_degree(machine)
  List.filled_by(readings.size, degree => degree).filter(degree => readings[degree].load == :impact)
}

// At 300 rpm the ramp throws its follower from both top corners. It lands after 23.3° on the hold,
// and after 2 × 0.3 m/s ÷ 60 m/s² = 18°, and a little more as its spring relaxes, on the return.
test "corners and landings are impacts, and one between two degrees is on the later" {
  machine = Machine(cam_of(:ramp, 90, 60, 120), 300, 4)
  expect machine.journey[227] is :landed(_)
  expect flagged(machine) == [0, 90, 114, 150, 169, 270]
}

test "at a corner, the follower takes the speed of a push and keeps its own if it's let go" {
  readings = each_degree(Machine(cam_of(:ramp, 90, 60, 120), 300, 4))
  expect [0, 90, 150, 270].map(degree => readings[degree].velocity) == [80_000, 80_000, 0, 0]
}

test "a corner that's flown over is no impact" {
  reading = each_degree(Machine(cam_of(:ramp, 90, 60, 120), 600, 4))[150]
  expect reading.height > 20_000 and reading.load is :finite(_, 0)
}

test "a landing in the journey's last half degree is flagged at 0°" {
  machine = Machine(cam_of(:ramp, 200, 130, 30), 180, 4)
  expect machine.journey[719] is :landed(_) and not machine.is_struck(718)
  expect flagged(machine).first() == 0 and not flagged(machine).has(359)
}

// At 600 rpm the parabola would slow the follower at 128 m/s². The spring's 80 N can only manage
// 40 m/s², which is 400 mm a turn each turn.
test "a follower that's being let go has its spring's acceleration, and no force" {
  expect each_degree(Machine(cam_of(:parabolic, 90, 60, 120), 600, 4))[45]
    == Reading { height: 10_000, velocity: 160_000, load: :finite(-400_000, 0) }
}

// At 448 rpm this parabola needs a pull only just before the middle of its return. Just after, it's
// braking the fall at 40.14 m/s², which adds 80.28 N to the spring's 80.
test "a pull that ends at a reading's angle leaves the follower on the cam" {
  machine = Machine(cam_of(:parabolic, 150, 60, 120), 448, 4)
  expect machine.lost.map(span => (span.first, span.last)) == [(540, 540)]
  expect each_degree(machine)[270]
    == Reading { height: 10_000, velocity: -120_000, load: :finite(720_000, 160_281_600) }
}

// The readings have to obey the laws of motion by themselves, however they were worked out.
fn check_physics(machine: Machine) {
  readings = each_degree(machine)
  expect readings.size == 360 * machine.turns()
  for degree, now in readings {
    expect F64(now.height).is_near(machine.follower_height(2 * degree), 0.5)
    :finite(acceleration, force) = now.load else continue

    // The cam's push, less the spring's, is what accelerates 2 kg.
    inertia = 2.0 * F64(acceleration) * (F64(machine.rpm) / 60.0).powi(2)
    spring = 1000.0 * F64(machine.spring * (10_000 + now.height))
    expect force >= 0 and (F64(force) - spring).is_near(inertia, 40_000.0)

    // With no impact on the way, the speeds account for the next height. The one at the half degree
    // is needed too, since the acceleration can step there.
    next = readings[(degree + 1) % readings.size]
    if next.load == :impact { continue }
    between = at_step(machine, 2 * degree + 1)
    traveled = F64(now.velocity + 2 * between.velocity + next.velocity) / 4.0 / 360.0
    expect F64(next.height - now.height).is_near(traveled, 3.0)
  }
}

test "the readings obey the laws of motion" (drawn: AnyMachine) { check_physics(drawn.machine()) }

test "the readings of a flight that outlasts a turn obey the laws of motion" (wild: WildMachine) {
  check_physics(wild.machine())
}

test "the readings of a throw from a landing obey the laws of motion" (drawn: Rebounder) {
  check_physics(drawn.machine())
}
