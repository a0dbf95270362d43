import ./laws { Law }
import ./samples { AnyCam, cam_of }

fn finished(cam: Cam, guess: Rpm?) -> Round {
  var round = Round(cam, guess)
  while round.is_speeding_up { round.speed_up(7) }
  round
}

expect finished(cams.usual, none).verdict() == "Contact fails at 317 rpm."
expect judgment(300, 300) == "You guessed it exactly."
expect judgment(270, 300) == "Your guess of 270 was 30 too low, which is within 10%. Good eye."
expect judgment(331, 300) == "Your guess of 331 was 31 too high."
expect finished(cam_of(:ramp, 90, 60, 120), 300).verdict().contains("at any speed")

test "the answer is kept back until the machine reaches it" {
  var round = Round(cams.usual, 400)
  round.speed_up(216)
  expect round.answer() is none and round.verdict() == "Still in contact…"
  round.speed_up(1)
  expect round.answer() == 317
}

test "the harshest and gentlest smooth cams jump between the idle and the top speed" {
  for law in Law.all.filter(law => law != :ramp) {
    expect (finished(cam_of(law, 30, 0, 30), none).answer() else 0) > idle_rpm
    expect finished(cam_of(law, 180, 0, 180), none).answer() is not none
  }
}

test "a ramp's round is answered from the start, and no other is" (drawn: AnyCam) {
  expect Round(drawn.cam(), none).is_answered() == (drawn.law == :ramp)
}
