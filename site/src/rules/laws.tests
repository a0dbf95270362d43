fn at(law: Law, done: Int) -> Shape { law.shape(done, 200, done < 100) }

test "every law climbs from nothing to the full height, and is half way at half time" {
  for law in Law.all {
    expect [0, 100, 200].map(done => at(law, done).height) == [0, 500_000, million]
    for done in 0..200 { expect at(law, done).height <= at(law, done + 1).height }
  }
}

test "only the ramp is already moving as it starts, and still moving as it ends" {
  for law in Law.all {
    expected = if law == :ramp { million } else { 0 }
    expect at(law, 0).slope == expected and at(law, 200).slope == expected
  }
}

test "the slope and the bend are the height's derivatives" {
  for law in Law.all {
    for done in 1..200 {
      (before, here, after) = (at(law, done - 1), at(law, done), at(law, done + 1))
      if law == :parabolic and done == 100 { continue }  // It has no second derivative there.
      expect ((after.height - before.height) * 100 - here.slope).abs() < 500
      expect ((after.slope - before.slope) * 100 - here.bend).abs() < 2000
    }
  }
}

test "the peaks are those in the handbooks" {
  expect Law.all.map(law => at(law, 100).slope / 1000) == [1000, 2000, 1570, 1875, 2000]
  peaks = Law.all.map(law => List.filled_by(201, done => at(law, done).bend / 1000).max() else 0)
  expect peaks == [0, 4000, 4934, 5773, 6283]
}
