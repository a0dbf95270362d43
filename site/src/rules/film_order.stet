// The second order, for a delicate film, and whether a machine fills it.
import ./contact
import ./fast_order { FastGoal }
import ./levers { Hertz, Jaw }
import ./machines { Machine }

pub const film_rpm = 450

// In micrometers, which is how finely a shake is shown.
const most_shake = 70

// No two levers are alike, and one can be lucky.
pub const tried_levers: List<Hertz> = [70, 80, 90]

// A machine, and its shake on each of those levers.
pub type Inspection { pub readonly machine: Machine, pub readonly shakes: List<Int?> }
  claim @shakes == [shake_on(@machine, 70), shake_on(@machine, 80), shake_on(@machine, 90)]

pub fn Inspection.new(machine: Machine) -> Inspection {
  claim identical(result.machine, machine)

  Inspection { machine, shakes: tried_levers.map(hertz => Jaw(machine, hertz).shake()) }
}

spec fn shake_on(machine: Machine, hertz: Hertz) -> Int? { Jaw(machine, hertz).shake() }

pub type FilmGoal = speed | as_before(FastGoal) | shake

pub const goals: List<FilmGoal> = [
  :speed, :as_before(:hold), :as_before(:rest), :as_before(:contact), :as_before(:load), :shake,
]

pub fn FilmGoal.label(self) -> Text {
  match self {
    :speed => "{film_rpm} rpm or more"
    :as_before(goal) => goal.label()
    :shake => "Shakes {(F64(most_shake) / 1000.0).to_fixed(3)} mm or less"
  }
}

// What the customer asked for, with the numbers written out.
spec fn is_as_ordered(goal: FilmGoal, machine: Machine) -> Bool {
  match goal {
    :speed => machine.rpm >= 450
    :as_before(earlier) => fast_order.is_as_ordered(earlier, machine)
    :shake => is_steady(machine, 70) and is_steady(machine, 80) and is_steady(machine, 90)
  }
}

spec fn is_steady(machine: Machine, hertz: Hertz) -> Bool {
  shake_on(machine, hertz) is some(shake) and shake <= 70
}

pub fn Inspection.meets(self, goal: FilmGoal) -> Bool {
  claim result == is_as_ordered(goal, @machine)

  match goal {
    :speed => @machine.rpm >= film_rpm
    :as_before(earlier) => earlier.is_met(@machine)
    :shake => @shakes.all(shake => shake is some(distance) and distance <= most_shake)
  }
}

pub fn Inspection.is_filled(self) -> Bool {
  spec is_as_before = every goal: FastGoal {
    goal == :speed or fast_order.is_as_ordered(goal, @machine)
  }

  claim result == (@machine.rpm >= 450 and is_as_before and is_as_ordered(:shake, @machine))

  // Nobody is congratulated on a cam that would hammer, or on a jaw that would tear the film.
  claim if result {
    not contact.pulls_anywhere(@machine.turn, @machine.rpm, @machine.spring)
      and every motion in @machine.turn { motion.velocity.before == motion.velocity.after }
  }

  claim if result { spares_the_film(@machine, 70) }
  claim if result { spares_the_film(@machine, 80) }
  claim if result { spares_the_film(@machine, 90) }

  goals.all(goal => @meets(goal))
}

spec fn spares_the_film(machine: Machine, hertz: Hertz) -> Bool {
  if Jaw(machine, hertz) returns jaw {
    if jaw.shake() returns _ {
      every step in 0..jaw.flex.size {
        if jaw.is_sealing(step) { 19_930 <= jaw.height(step) <= 20_070 }
      }
    }
  }
}
