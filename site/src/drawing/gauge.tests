import ../rules/levers { Hertz }
import ../rules/samples { RunningMachine, WildMachine }

fn check_view(jaw: Jaw) {
  shake = jaw.shake() else return
  (gauge, timing) = (Gauge(jaw), jaw.machine.cam.timing)
  for turn in 0..jaw.machine.turns() {
    for step in (2 * timing.rise)..=(2 * (timing.rise + timing.hold)) {
      expect 12.0 <= gauge.depth(F64(jaw.height(720 * turn + step))) <= 88.0
    }
  }

  // It doesn't zoom out so far that the shake is lost.
  expect gauge.reach == 500 or 2 * gauge.reach <= 5 * shake
}

test "the jaw is in view at every step of the hold" (drawn: RunningMachine, hertz: Hertz) {
  check_view(Jaw(drawn.machine(), hertz))
}

test "the jaw is in view at every step of every hold of a long bounce" (
  wild: WildMachine,
  hertz: Hertz,
) {
  check_view(Jaw(wild.machine(), hertz))
}
