// Cams and machines for the other tests to try.
//
// A rule has a test for each kind of machine, and those share one check. They aren't merged with
// `each`, since a test has one allowance of work, and each kind would be tried about a third as
// often.
import ./cams { Cam }
import ./contact { Rpm, Stiffness }
import ./laws { Law }
import ./machines { Machine }
import ./timing { Dwell, Stroke, Timing, full_turn, shortest_stroke }

pub fn timing_of(rise: Stroke, hold: Dwell, fall: Stroke) -> Timing {
  require rise + hold + fall <= full_turn

  // Each phase grows from its shortest, so none has to give way to another.
  shortest = timing.usual.resized(:rise, 0).resized(:hold, 0).resized(:fall, 0)
  shares = shortest.resized(:rise, rise).resized(:hold, hold).resized(:fall, fall)
  expect (shares.rise, shares.hold, shares.fall) == (rise, hold, fall)
  shares
}

pub fn cam_of(law: Law, rise: Stroke, hold: Dwell, fall: Stroke) -> Cam {
  Cam { law, timing: timing_of(rise, hold, fall) }
}

// The degrees that are left once both strokes have their shortest.
const spare = full_turn - 2 * shortest_stroke

type Cut = Int where 0 <= it <= spare

// A test's parameter, from which any cam can be made. Three cuts share the spare degrees among the
// four phases.
pub data AnyCam { law: Law, cuts: (Cut, Cut, Cut) }

pub fn AnyCam.cam(self) -> Cam {
  cuts = [@cuts.0, @cuts.1, @cuts.2].sorted()
  cam_of(@law, shortest_stroke + cuts[0], cuts[1] - cuts[0], shortest_stroke + cuts[2] - cuts[1])
}

// A test's parameter, from which any machine can be made.
pub data AnyMachine { shape: AnyCam, rpm: Rpm, spring: Stiffness }

pub fn AnyMachine.machine(self) -> Machine { Machine(@shape.cam(), @rpm, @spring) }

// The speeds at which the page gives a machine a lever.
pub type Running = Int where 100 <= it <= 800

// A test's parameter for any machine that can have a lever.
pub data RunningMachine { shape: AnyCam, rpm: Running, spring: Stiffness }

pub fn RunningMachine.machine(self) -> Machine { Machine(@shape.cam(), @rpm, @spring) }

type Racing = Int where 650 <= it <= 800

// A test's parameter for the softest spring at a high speed, where a flight can outlast a turn.
// Few machines are like that, so drawing from them all would seldom find one.
pub data WildMachine { shape: AnyCam, rpm: Racing }

pub fn WildMachine.machine(self) -> Machine { Machine(@shape.cam(), @rpm, 2) }

type Steep = Int where 30 <= it <= 50
type Brief = Int where 0 <= it <= 20
type Brisk = Int where 400 <= it <= 800

// A test's parameter for a steep return that's soon followed by a steep rise. Its follower often
// comes down where the cam is slowing, and the next throw turns on just when that happens.
pub data Rebounder { law: Law, rise: Steep, fall: Steep, rest: Brief, rpm: Brisk }

pub fn Rebounder.machine(self) -> Machine {
  Machine(cam_of(@law, @rise, full_turn - @rise - @fall - @rest, @fall), @rpm, 2)
}

test "a long hold doesn't squeeze the return that was asked for" {
  cam = cam_of(:ramp, 37, 282, 41)
  expect (cam.timing.rise, cam.timing.hold, cam.timing.fall, cam.timing.rest) == (37, 282, 41, 0)
  expect AnyCam { law: :ramp, cuts: (300, 7, 289) }.cam() == cam
}

test "any timing that the sliders make can be drawn" (changes: List<(u8, Dwell)>) {
  var shares = timing.usual
  for (choice, degrees) in changes {
    shares = shares.resized(timing.adjustable[choice % 3], degrees)
  }

  cuts: (Cut, Cut, Cut) = (shares.end(:rise) - 30, shares.end(:hold) - 30, shares.end(:fall) - 60)
  expect AnyCam { law: :ramp, cuts }.cam().timing == shares
}
