fn at(x: F64, y: F64) -> Point? { Point { x, y } }

test "a curve isn't drawn across a break" {
  broken = Trace(:main, [none, at(0.0, 1.0), at(0.0, 1.0), at(1.0, 2.0), none, none, at(3.0, -2.0)])
  expect broken.line(Scale { low: -2.0, high: 2.0 }) == "M0.00,25.00L1.00,0.00M3.00,100.00"
}

expect Scale { low: -2.5, high: 2.5 }.ticks() == [-2.0, -1.0, 0.0, 1.0, 2.0]
expect Scale { low: -130.0, high: 610.0 }.ticks() == [0.0, 200.0, 400.0, 600.0]

expect Scale { low: -0.65, high: 0.3 }.ticks().map(tick => "{tick}")
  == ["-0.6", "-0.4", "-0.2", "0", "0.2"]
