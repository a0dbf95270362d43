import ./samples { AnyCam, cam_of }

fn impacts(cam: Cam) -> List<(Int, Direction)> {
  var found = List<(Int, Direction)>()
  for step, motion in cam.turn() {
    if motion.acceleration is :impact(direction) { found.push((step / 2, direction)) }
  }

  found
}

test "the follower rises, holds, returns and rests" {
  lifts = [0, 45, 90, 150, 210, 270, 359].map(degrees => usual.motion(degrees * 2).lift)
  expect lifts == [0, 10_000, 20_000, 20_000, 10_000, 0, 0]

  // A cycloid peaks at twice its average, which is 20 mm in a quarter or a third of a turn.
  expect usual.motion(90).velocity == Sides { before: 160_000, after: 160_000 }
  expect usual.motion(420).velocity == Sides { before: -120_000, after: -120_000 }
}

test "a ramp has an impact at each of its four corners" {
  expect impacts(cam_of(:ramp, 90, 60, 120))
    == [(0, :upward), (90, :downward), (150, :downward), (270, :upward)]
  expect peak_acceleration(cam_of(:ramp, 90, 60, 120).turn()) == :impact
}

test "with no hold and no rest, a ramp's corners merge into two" {
  expect impacts(cam_of(:ramp, 180, 0, 180)) == [(0, :upward), (180, :downward)]
}

test "no other law has an impact" (drawn: AnyCam) {
  expect impacts(drawn.cam()).is_empty() == (drawn.law != :ramp)
}

test "a step in acceleration keeps both of its sides" {
  cam = cam_of(:parabolic, 45, 0, 90)
  expect cam.motion(0).acceleration == :finite(Sides { before: 0, after: 5_120_000 })
  expect cam.motion(45).acceleration == :finite(Sides { before: 5_120_000, after: -5_120_000 })
  expect cam.motion(90).acceleration == :finite(Sides { before: -5_120_000, after: -1_280_000 })
  expect cam.motion(180).acceleration == :finite(Sides { before: -1_280_000, after: 1_280_000 })
}

test "the peaks come from whichever stroke is shorter" {
  for cam in [cam_of(:parabolic, 45, 60, 90), cam_of(:parabolic, 90, 60, 45)] {
    expect peak_velocity(cam.turn()) == 320_000
    expect peak_acceleration(cam.turn()) == :finite(5_120_000)
  }
}

test "from each step to the next, the lift changes by what the velocity says" (drawn: AnyCam) {
  turn = drawn.cam().turn()
  for step, motion in turn {
    next = turn[(step + 1) % steps_a_turn]
    traveled = (motion.velocity.after + next.velocity.before) / 2 / steps_a_turn
    expect (next.lift - motion.lift - traveled).abs() <= 2
  }
}

test "each step's arc runs from the step before to it" (drawn: AnyCam) {
  turn = drawn.cam().turn()
  for step, motion in turn {
    next = turn[(step + 1) % steps_a_turn]
    (from, to) = (next.approach.at(0.0), next.approach.at(1.0))
    expect from.height.is_near(F64(motion.lift), 0.52) and to.height.is_near(F64(next.lift), 0.52)
    expect from.velocity.is_near(F64(motion.velocity.after), 1.2)
    expect to.velocity.is_near(F64(next.velocity.before), 1.2)
    if next.acceleration is :finite(sides) {
      expect to.acceleration.is_near(F64(sides.before), 150.0)
    }
  }
}

// Steps are only compared with themselves to find an impact, so this looks for a jump in velocity
// that falls between two. A stroke's motion depends on just its law and length, and all are tried.
test "the acceleration accounts for every change of velocity that isn't an impact" {
  for law in Law.all {
    for rise in 30..=330 {
      turn = cam_of(law, rise, 0, 360 - rise).turn()
      for step, motion in turn {
        next = turn[(step + 1) % steps_a_turn]
        gained = next.velocity.before - motion.velocity.after
        if motion.acceleration is :finite(from) and next.acceleration is :finite(to) {
          // An average of the two ends is a little off, most of all on a 30° polynomial.
          allowed = 2 + 70 * 30.pow(4) / min(rise, 360 - rise).pow(4)
          expect (gained - (from.after + to.before) / 2 / steps_a_turn).abs() <= allowed
        } else {
          expect law == :ramp and gained == 0
        }
      }

      // So a smooth stroke meets a hold or a rest without a corner too.
      still = Sides { before: 0, after: 0 }
      expect law == :ramp or (turn[0].velocity == still and turn[2 * rise].velocity == still)
    }
  }
}
