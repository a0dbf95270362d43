import ./machines { Machine }
import ./samples { AnyMachine, Rebounder, WildMachine }

// The height in micrometers some steps after a throw, worked out in one go and in seconds.
fn modeled_height(thrown: Flight, steps: F64, rpm: Int, spring: Int) -> F64 {
  seconds = steps / (12.0 * F64(rpm))
  frequency = (500.0 * F64(spring)).sqrt()
  squeeze = thrown.height + 10_000.0
  reach = thrown.velocity * F64(rpm) / 60.0 / frequency
  squeeze.hypot(reach) * (frequency * seconds - reach.atan2(squeeze)).cos() - 10_000.0
}

fn check_flights(machine: Machine) {
  for touched, follower in machine.journey {
    if follower is :flying(_) { continue }
    thrown = follower.onward_flight() else continue

    // Traced back to its last landing, a flight touches the cam.
    landed = follower.landing() else 0.0
    gaps = List.filled_by(201, i => {
      share = landed + (1.0 - landed) * F64(i) / 200.0
      modeled_height(thrown, share - 1.0, machine.rpm, machine.spring)
        - machine.motion(touched).approach.at(share).height
    })

    expect gaps.any(gap => gap.is_near(0.0, 0.001))
    check_flight(machine, touched, thrown)
  }
}

fn check_flight(machine: Machine, touched: Int, thrown: Flight) {
  path = machine.journey
  (rpm, spring) = (machine.rpm, machine.spring)
  for step in (touched + 1)..=(touched + path.size) {
    // A pattern may close with a seam of a micrometer.
    slack = if step < path.size { 0.001 } else { 1.0 }
    (steps, motion) = (F64(step - touched), machine.motion(step))
    match path[step % path.size] {
      :flying(flight) => {
        expect flight.height.is_near(modeled_height(thrown, steps, rpm, spring), slack)
        expect flight.height > F64(motion.lift) - 0.52
      }
      :landed(share) | :thrown_again(share, _) => {
        height = modeled_height(thrown, steps - 1.0 + share, rpm, spring)
        expect height.is_near(motion.approach.at(share).height, slack)
        return
      }
      :riding | :hopping(_) | :leaving(_) => break
    }
  }

  panic("it never lands")
}

test "a flight swings on its spring, and lands as soon as it meets the cam" (drawn: AnyMachine) {
  check_flights(drawn.machine())
}

test "a flight that outlasts a turn swings on its spring, and lands as soon as it meets the cam" (
  wild: WildMachine,
) {
  check_flights(wild.machine())
}

test "a flight from a landing swings on its spring, and lands as soon as it meets the cam" (
  drawn: Rebounder,
) {
  check_flights(drawn.machine())
}
