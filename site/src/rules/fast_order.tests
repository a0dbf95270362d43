import ./laws { Law }
import ./samples { cam_of }

fn unmet(machine: Machine) -> List<FastGoal> {
  FastGoal.all.filter(goal => not goal.is_met(machine))
}

test "no spring alone fills the order, whatever the law" {
  for law in Law.all {
    for spring in 2..=24 {
      expect not is_filled(Machine(cam_of(law, 90, 60, 120), 600, spring))
    }
  }
}

test "every smooth law can fill it, given longer strokes" {
  for (law, spring) in [
    (Law.parabolic, 7),
    (Law.harmonic, 6),
    (Law.polynomial, 7),
    (Law.cycloidal, 7),
  ] {
    expect is_filled(Machine(cam_of(law, 130, 60, 130), 600, spring))
  }
}

test "each goal can be missed by itself" {
  good = cam_of(:harmonic, 130, 60, 130)
  expect unmet(Machine(good, 599, 6)) == [:speed]
  expect unmet(Machine(cam_of(:harmonic, 130, 59, 130), 600, 6)) == [:hold]
  expect unmet(Machine(cam_of(:harmonic, 131, 60, 130), 600, 6)) == [:rest]
  expect unmet(Machine(good, 600, 10)) == [:load]
}

test "a follower that jumps misses the load goal too, however soft its spring" {
  expect unmet(Machine(cam_of(:harmonic, 130, 60, 130), 600, 2)) == [:contact, :load]
}

// Half way up a 144° parabola at 600 rpm, the follower takes 2 kg × 0.5 m × 10² = 100 N, and a
// 9 N/mm spring that's squeezed by 20 mm adds 180 N. Strokes that long leave too little rest.
test "a peak of exactly 280 N meets the load goal" {
  cam = cam_of(:parabolic, 144, 60, 144)
  expect Machine(cam, 600, 9).peak_load() == :finite(280_000_000)
  expect unmet(Machine(cam, 600, 9)) == [:rest]
  expect unmet(Machine(cam, 601, 9)) == [:rest, :load]
}

// A harmonic rise starts with 10 mm of squeeze, and 2 kg × π²/2 × 0.02 m × (6 × rpm / degrees)² of
// inertia. These come to 279.994 N and 280.008 N.
test "a hundredth of a newton either side of the limit decides the order" {
  expect is_filled(Machine(cam_of(:harmonic, 118, 60, 118), 626, 8))
  over = Machine(cam_of(:harmonic, 117, 60, 117), 605, 9)
  expect unmet(over) == [:load] and not is_filled(over)
}
