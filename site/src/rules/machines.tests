import ./samples { AnyCam, AnyMachine, cam_of }

fn landings(machine: Machine) -> List<Int> {
  List.filled_by(720, step => step).filter(step => machine.journey[step].landing() is not none)
}

test "the follower first leaves the cam at the jump speed" (drawn: AnyCam, spring: Stiffness) {
  cam = drawn.cam()
  lowest = contact.jump_speed(cam.turn(), spring) else return
  expect Machine(cam, lowest, spring).journey.any(follower => follower.came_by_air())
  if lowest > 1 {
    expect Machine(cam, lowest - 1, spring).journey.all(follower => follower is :riding)
  }
}

// At 300 rpm the ramp lets go at 0.4 m/s, with the spring squeezed by 30 mm. Its energy then
// squeezes that to √(30² + 400² × 2 / 4000) = 31.305 mm. It's back in 12.96 ms, which is 23.3°.
test "a flight is as high and as long as its energy allows" {
  machine = Machine(cam_of(:ramp, 90, 60, 120), 300, 4)
  expect machine.widest_gap().is_near(1305.0, 1.0)
  expect machine.journey[180] is :leaving(_) and machine.journey[181] is :flying(_)
  expect landings(machine).first() == 227
  expect machine.is_struck(0) and machine.is_struck(227) and not machine.is_struck(228)
}

test "a thrown follower lands after the cam would have stopped pulling" {
  machine = Machine(cams.usual, 400, 4)
  expect machine.lost.size == 1 and landings(machine).size == 1
  expect landings(machine)[0] > machine.lost[0].last
}

test "a flight from a late return runs on into the next turn" {
  machine = Machine(cam_of(:cycloidal, 200, 130, 30), 400, 4)
  expect machine.gap(0) > 10_000.0
  expect landings(machine).size == 1 and landings(machine)[0] < 120
}

test "a flight that has barely begun doesn't land by a rounding error" {
  for rpm in 317..340 { expect landings(Machine(cams.usual, rpm, 4)).size == 1 }
}

fn ramp_blows(rise: Int, hold: Int, fall: Int, rpm: Rpm) -> List<(Int, Direction)> {
  Machine(cam_of(:ramp, rise, hold, fall), rpm, 4).blows().map(blow => (blow.step, blow.direction))
}

test "a landing on a top corner is two blows, and a corner that's flown over is none" {
  expect ramp_blows(90, 60, 120, 489)[2..4] == [(299, :upward), (300, :downward)]
  expect ramp_blows(90, 60, 120, 490)[..4]
    == [(0, :upward), (180, :downward), (300, :upward), (300, :downward)]
  expect not ramp_blows(90, 60, 120, 492).any(((step, _)) => step == 300)
}

test "a landing on a bottom corner is one blow, even at 0°" {
  expect ramp_blows(90, 60, 120, 704) == [(0, :upward), (180, :downward), (540, :upward)]
  expect Machine(cam_of(:ramp, 200, 130, 30), 181, 4).journey[0] is :landed(_)
  expect ramp_blows(200, 130, 30, 181).filter(((step, _)) => step == 0) == [(0, :upward)]
}

// The page keys its arrows and marks by these, so one that came twice would blank the chart.
test "blows and marks come once each, in order" (drawn: AnyMachine) {
  machine = drawn.machine()
  places = machine.blows().map(blow => (blow.step, Int(blow.direction)))
  for i in 1..places.size { expect places[i - 1] < places[i] }
  for i in 1..machine.lost.size { expect machine.lost[i - 1].last + 1 < machine.lost[i].first }
}
