import ./laws { Law }
import ./samples { cam_of }

fn inspect(law: Law, rise: Int, hold: Int, fall: Int, spring: Int, rpm: Int) -> Inspection {
  Inspection(Machine(cam_of(law, rise, hold, fall), rpm, spring))
}

fn unmet(inspection: Inspection) -> List<FilmGoal> {
  missed = goals.filter(goal => not inspection.meets(goal))
  expect inspection.is_filled() == missed.is_empty()
  missed
}

test "the two laws whose load arrives gradually can fill the order" {
  cycloid = inspect(:cycloidal, 140, 60, 110, 6, 450)
  expect cycloid.shakes == [58, 51, 42] and cycloid.is_filled()
  expect inspect(:polynomial, 146, 60, 101, 7, 450).is_filled()
}

test "one lucky lever isn't enough" {
  parabola = inspect(:parabolic, 140, 60, 110, 6, 450)
  expect parabola.shakes == [211, 51, 169] and unmet(parabola) == [:shake]
}

test "each goal can be missed by itself" {
  expect unmet(inspect(:cycloidal, 140, 60, 110, 6, 449)) == [:speed]
  expect unmet(inspect(:cycloidal, 140, 59, 110, 6, 450)) == [:as_before(:hold)]
  expect unmet(inspect(:cycloidal, 160, 60, 110, 6, 450)) == [:as_before(:rest)]
  expect unmet(inspect(:cycloidal, 140, 60, 110, 10, 450)) == [:as_before(:load)]
  expect unmet(inspect(:harmonic, 130, 60, 130, 6, 600)) == [:shake]
}

test "a follower that jumps on its return misses the load goal, and its landing spoils the next seal" {
  expect inspect(:cycloidal, 160, 60, 100, 7, 450).is_filled()
  expect unmet(inspect(:cycloidal, 160, 60, 100, 5, 450))
    == [:as_before(:contact), :as_before(:load), :shake]
}

test "no hold fails the shake goal" {
  holdless = inspect(:cycloidal, 160, 0, 160, 6, 450)
  expect holdless.shakes == [none, none, none] and unmet(holdless) == [:as_before(:hold), :shake]
}

// The first of these is 70.49 µm before it's rounded.
test "0.070 mm as shown passes, and 0.071 on any one lever doesn't" {
  for (rise, fall, rpm, shakes, is_filled) in [
    (139, 100, 470, [67, 62, 70], true),
    (143, 100, 472, [71, 64, 59], false),
    (141, 105, 458, [69, 71, 63], false),
    (140, 100, 466, [56, 54, 71], false),
  ] {
    inspection = inspect(:polynomial, rise, 60, fall, 7, rpm)
    expect inspection.shakes.filter_map(shake => shake) == shakes[..]
    expect inspection.is_filled() == is_filled
  }
}
