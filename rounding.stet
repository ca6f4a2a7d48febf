// Turns exact values into whole steps, by largest remainders.

import ./fraction { Fraction }

// What one recipient is due before rounding.
pub data Due { key: Str, exact: Fraction }

// Rounds each exact value down to a multiple of the step, and gives the whole steps that are then
// left of the total to the largest remainders, one each. The exact values must have one
// denominator, and add up to the total apart from at most its last part of a step.
pub fn round_to_steps(dues: [Due], total: Int, step: Int) -> List<Int> {
  require step >= 1

  var amounts = dues.map(due => rounded_down(due.exact, step))
  spare_steps = (total - amounts.sum()) / step

  var queue = List.filled_by(dues.size, at => at)
  queue.sort_by(at => rank(dues[at], step))
  for at in queue[..spare_steps] { amounts[at] += step }
  amounts
}

pub fn rounded_down(exact: Fraction, step: Int) -> Int {
  require step >= 1

  exact.whole - exact.whole % step
}

// Sorts the largest remainder first, and equal ones by key.
fn rank(due: Due, step: Int) -> (Int, i128, Str) {
  require step >= 1

  (-(due.exact.whole % step), -due.exact.numerator, due.key)
}
