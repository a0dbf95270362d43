// The first order, for a fast line, and whether a machine fills it.
import ./contact
import ./machines { Machine }

pub const fast_rpm = 600
const least_hold = 60
const least_rest = 40
const most_newtons = 280

pub type FastGoal = speed | hold | rest | contact | load

pub fn FastGoal.label(self) -> Text {
  match self {
    :speed => "{fast_rpm} rpm or more"
    :hold => "Holds for {least_hold}° or more"
    :rest => "Rests for {least_rest}° or more"
    :contact => "Never jumps"
    :load => "Peak of {most_newtons} N or less"
  }
}

// What the customer asked for, with the numbers written out.
pub spec fn is_as_ordered(goal: FastGoal, machine: Machine) -> Bool {
  keeps_contact = not contact.pulls_anywhere(machine.turn, machine.rpm, machine.spring)
  match goal {
    :speed => machine.rpm >= 600
    :hold => machine.cam.timing.hold >= 60
    :rest => machine.cam.timing.rest >= 40
    :contact => keeps_contact
    :load => keeps_contact and every motion in machine.turn {
      contact.greater_load(motion, machine.rpm, machine.spring) is some(felt)
        and felt <= 280_000_000
    }
  }
}

pub fn FastGoal.is_met(self, machine: Machine) -> Bool {
  claim result == is_as_ordered(self, machine)

  match self {
    :speed => machine.rpm >= fast_rpm
    :hold => machine.cam.timing.hold >= least_hold
    :rest => machine.cam.timing.rest >= least_rest
    :contact => machine.lost.is_empty()
    :load => machine.peak_load() is :finite(most) and most <= most_newtons * 1_000_000
  }
}

pub fn is_filled(machine: Machine) -> Bool {
  claim result == every goal: FastGoal { is_as_ordered(goal, machine) }

  // Nobody is congratulated on a cam that would hammer.
  claim if result {
    not contact.pulls_anywhere(machine.turn, machine.rpm, machine.spring)
      and every motion in machine.turn { motion.velocity.before == motion.velocity.after }
  }

  FastGoal.all.all(goal => goal.is_met(machine))
}
