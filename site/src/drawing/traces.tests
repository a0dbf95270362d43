fn corners(trace: Trace) -> List<List<(F64, F64)>> {
  trace.strokes.map(stroke => stroke.map(point => (point.x, point.y)))
}

test "an abrupt change is a vertical line, and a step with no value is a break" {
  sides: List<Sides?> = [
    Sides { before: 1, after: 1 },
    Sides { before: 2, after: 5 },
    none,
    Sides { before: 3, after: 3 },
  ]
  expect corners(of_sides(:main, 4, step => sides[step], value => F64(10 * value)))
    == [[(0.0, 10.0), (0.5, 20.0), (0.5, 50.0)], [(1.5, 30.0)]]
}

test "each turn of a distance has a curve of its own, in millimeters" {
  turns = corners(of_distance(:main, 1440, step => 500.0 * F64(step)))
  expect turns.map(turn => (turn.size, turn[0], turn[719]))
    == [(720, (0.0, 0.0), (359.5, 359.5)), (720, (0.0, 360.0), (359.5, 719.5))]
}
