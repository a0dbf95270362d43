import ./laws { Law }
import ./samples { cam_of }

fn unmet(machine: Machine) -> List<Goal> { Goal.all.filter(goal => not goal.is_met(machine)) }

test "no spring alone fills the order, whatever the law" {
  for law in Law.all {
    for spring in 2..=24 {
      expect not is_filled(Machine(cam_of(law, 90, 60, 120), 600, spring))
    }
  }
}

test "every smooth law can fill it, given longer strokes" {
  for (law, spring) in [
    (Law.parabolic, 7),
    (Law.harmonic, 6),
    (Law.polynomial, 7),
    (Law.cycloidal, 7),
  ] {
    expect is_filled(Machine(cam_of(law, 130, 60, 130), 600, spring))
  }
}

test "each goal can be missed by itself" {
  good = cam_of(:harmonic, 130, 60, 130)
  expect unmet(Machine(good, 599, 6)) == [:speed]
  expect unmet(Machine(cam_of(:harmonic, 130, 59, 130), 600, 6)) == [:hold]
  expect unmet(Machine(cam_of(:harmonic, 131, 60, 130), 600, 6)) == [:rest]
  expect unmet(Machine(good, 600, 10)) == [:load]
}

test "a follower that jumps misses the load goal too, however soft its spring" {
  expect unmet(Machine(cam_of(:harmonic, 130, 60, 130), 600, 2)) == [:contact, :load]
}
