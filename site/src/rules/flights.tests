import ./samples { AnyCam, WildMachine, cam_of }

// No cam on the page slows its follower in the last half degree, so this one is turned on its
// shaft.
test "a pull in the turn's last step throws the follower into the next turn" {
  ramp = cam_of(:ramp, 90, 60, 120).turn()
  turn = List.filled_by(720, step => ramp[(step + 181) % 720])
  path = journey(turn, 300, 4)
  expect path.size == 720
  expect path[719] is :riding and path[0] is :flying(_) and path[46] is :landing
}

// The height in micrometers some steps after a throw, worked out in one go and in seconds.
fn modeled_height(thrown: Motion, steps: Int, rpm: Int, spring: Int) -> F64 {
  seconds = F64(steps) / (12.0 * F64(rpm))
  frequency = (500.0 * F64(spring)).sqrt()
  squeeze = F64(thrown.lift) + 10_000.0
  reach = F64(thrown.velocity.before) * F64(rpm) / 60.0 / frequency
  squeeze.hypot(reach) * (frequency * seconds - reach.atan2(squeeze)).cos() - 10_000.0
}

fn check_flights(turn: [Motion], rpm: Rpm, spring: Stiffness) {
  path = journey(turn, rpm, spring)

  // A second lap takes in a flight that runs on past the journey's end.
  var touched = path.find_where(follower => follower is not :flying(_)) else panic("it never lands")
  for step in (touched + 1)..(2 * path.size) {
    height = modeled_height(turn[touched % 720], step - touched, rpm, spring)
    depth = F64(turn[step % 720].lift) - height
    match path[step % path.size] {
      :flying(flight) => expect flight.height.is_near(height, 0.001) and depth < 1.001
      :landing => {
        expect depth > 0.999
        touched = step
      }
      :riding => touched = step
    }
  }
}

test "a flight swings on its spring, and lands as soon as it meets the cam" (
  drawn: AnyCam,
  rpm: Rpm,
  spring: Stiffness,
) {
  check_flights(drawn.cam().turn(), rpm, spring)
}

test "so does a flight that outlasts a turn" (wild: WildMachine) {
  machine = wild.machine()
  check_flights(machine.turn, machine.rpm, machine.spring)
}
