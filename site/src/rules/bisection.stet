// Finding a moment between two steps.

// This many find it to a billionth of a step, in which a follower moves by under a millionth of a
// micrometer.
const halvings = 30

// The share of a step, past `from`, at which something starts to hold. It's just after `from` if
// that always holds, and just under 1 if it never does.
pub fn first_moment(from: F64, holds: fn(F64) -> Bool) -> F64 {
  var early = from, late = 1.0
  for _ in 0..halvings {
    middle = (early + late) / 2.0
    if holds(middle) { late = middle } else { early = middle }
  }

  (early + late) / 2.0
}
