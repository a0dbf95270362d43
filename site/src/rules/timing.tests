test "the rest makes up a change to another phase" {
  expect usual.resized(:rise, 45) == Timing { rise: 45, hold: 60, fall: 120, rest: 135 }
  expect usual.resized(:hold, 0) == Timing { rise: 90, hold: 0, fall: 120, rest: 150 }
  expect usual.resized(:fall, 210) == Timing { rise: 90, hold: 60, fall: 210, rest: 0 }
}

test "once the rest is used up, the hold gives way, then the return, then the rise" {
  expect usual.resized(:rise, 200) == Timing { rise: 200, hold: 40, fall: 120, rest: 0 }
  expect usual.resized(:rise, 300) == Timing { rise: 300, hold: 0, fall: 60, rest: 0 }
  expect usual.resized(:hold, 280) == Timing { rise: 50, hold: 280, fall: 30, rest: 0 }
}

test "a stroke can't be squeezed away" {
  expect usual.resized(:rise, -5).rise == 30
  expect usual.resized(:rise, 999) == Timing { rise: 330, hold: 0, fall: 30, rest: 0 }
}

test "moving the end of a phase leaves the earlier ones alone" {
  expect usual.with_end(:hold, 170) == Timing { rise: 90, hold: 80, fall: 120, rest: 70 }
  expect usual.with_end(:hold, 10) == Timing { rise: 90, hold: 0, fall: 120, rest: 150 }
  expect usual.with_end(:hold, 400) == Timing { rise: 90, hold: 240, fall: 30, rest: 0 }
  expect usual.with_end(:fall, 400) == Timing { rise: 90, hold: 60, fall: 210, rest: 0 }
}

test "any run of changes leaves a whole turn" (changes: List<(u8, i16, Bool)>) {
  var timing = usual
  for (choice, number, is_drag) in changes {
    phase = adjustable[choice % 3]
    timing = if is_drag { timing.with_end(phase, number) } else { timing.resized(phase, number) }
    expect Phase.all.sum(each_phase => timing.degrees(each_phase)) == 360
  }
}
