import ./machines { Machine }
import ./samples { cam_of }

fn answers(follower: Follower) -> (Bool, Bool, Bool, Bool) {
  (
    follower.came_by_air(),
    follower.flight_at_step() is not none,
    follower.flight_just_after() is not none,
    follower.onward_flight() is not none,
  )
}

const some_flight = Flight { height: 1.0, velocity: 2.0 }

// This is the table at the top of followers.stet.
test answers {
  :riding                         => (false, false, false, false)
  :hopping(some_flight)           => (false, false, false, true)
  :leaving(some_flight)           => (false, false, true, true)
  :flying(some_flight)            => (true, true, true, true)
  :landed(0.5)                    => (true, false, false, false)
  :thrown_again(0.5, some_flight) => (true, true, true, true)
}

test "a ramp's follower leaves at a top corner, flies, lands and rides on" {
  path = Machine(cam_of(:ramp, 90, 60, 120), 300, 4).journey
  expect path[179] is :riding and path[180] is :leaving(_) and path[181] is :flying(_)
  expect path[226] is :flying(_) and path[227] is :landed(_) and path[228] is :riding
}

test "a follower that lands at a marked step is thrown again" {
  path = Machine(cam_of(:ramp, 90, 60, 120), 490, 4).journey
  expect path[299] is :flying(_) and path[300] is :thrown_again(..) and path[301] is :flying(_)
}

// At 448 rpm this parabola needs a pull only just before the middle of its return.
test "a pull that ends at a step makes a hop, which is over by the next" {
  path = Machine(cam_of(:parabolic, 150, 60, 120), 448, 4).journey
  expect path[539] is :riding and path[540] is :hopping(_) and path[541] is :landed(_)
}
