// Turns exact values into whole steps, by largest remainders.

part rounding_rules, proofs/rounding

import ./fraction { Fraction }

pub type Step = Int where it >= 1

// What one recipient would get if nothing were rounded.
pub data ExactValue { key: Str, exact: Fraction }

// An amount for each value, and the remainder that both won a step and didn't, if there's one.
// There can't be two, since a larger remainder always wins before a smaller.
pub data Rounded { amounts: List<Int>, tied_remainder: Fraction? }

// Rounds each exact value down to a multiple of the step. The whole steps that are then left of the
// total are the leftover steps, and go to the largest remainders, one each. The exact values must
// have one denominator, and add up to the total apart from at most its last part of a step.
pub fn round_to_steps(values: [ExactValue], total: Int, step: Step) -> Rounded {
  proved require total >= 0 and add_up_to(values, total, step)

  claim never panics
  claim result.amounts.size == values.size
  claim result.amounts.sum() == total - total % step
  claim every at, value in values { value.exact.rounds_to(result.amounts[at], step) }
  claim every winner in 0..values.size {
    every loser in 0..values.size {
      if result.amounts[winner] > values[winner].exact.whole
          and result.amounts[loser] <= values[loser].exact.whole {
        not values[loser].outranks(values[winner], step)
      }
    }
  }

  claim every value in values {
    (result.tied_remainder == value.exact.past_last_step(step))
      == value.is_tied_among(values, result.amounts, step)
  }

  var amounts = values.map(value => round_down(value.exact, step))
  spec rounded_down = amounts
  proof remainders_cover_leftover_steps(values, rounded_down, total, step)
  prove every amount in amounts { amount >= 0 }
  leftover_steps = (total - amounts.sum()) / step

  var queue = List.filled_by(values.size, at => at)
  prove queue == range_list(0, values.size)
  queue.sort_by(at => rank(values[at], step))
  proof lists_each_index_once(queue, values.size)
  prove is_ranked(queue, values, step)
  proof winners_have_remainders(queue, values, step, leftover_steps)

  for place in 0..leftover_steps {
    invariant amounts.size == values.size and amounts.sum() == rounded_down.sum() + place * step
    invariant every other, at in queue {
      amounts[at] == rounded_down[at] + if other < place { step } else { 0 }
    }

    proof scaling_keeps_order(place, leftover_steps, step)
    prove 0 <= queue[place] < values.size
    prove every amount in amounts { 0 <= amount <= amounts.sum() }
    amounts[queue[place]] += step
  }

  prove every value in values {
    value.is_tied_among(values, amounts, step)
      == is_across_cut(value.exact.remainder(step), queue, values, step, leftover_steps)
  } by {
    ties_are_across_cut(value, queue, values, amounts, step, leftover_steps)
  }

  Rounded { amounts, tied_remainder: tied_remainder(queue, values, step, leftover_steps) }
}

// Equal remainders stand together in the queue, so a tie takes in the last winner and the first
// loser.
fn tied_remainder(queue: [Int], values: [ExactValue], step: Step, winners: Int) -> Fraction? {
  proved require 0 <= winners <= queue.size and every at in queue { 0 <= at < values.size }
  proved require every value in values { value.exact.denominator == denominator_of(values) }
  claim every value in values {
    (result == value.exact.past_last_step(step))
      == is_across_cut(value.exact.remainder(step), queue, values, step, winners)
  }

  if winners == 0 or winners == queue.size { return none }

  last_won = values[queue[winners - 1]].exact.past_last_step(step)
  first_lost = values[queue[winners]].exact.past_last_step(step)
  if last_won == first_lost { last_won } else { none }
}

fn round_down(exact: Fraction, step: Step) -> Int { exact.whole - exact.whole % step }

// Sorts the largest remainder first, and equal ones by key.
fn rank(value: ExactValue, step: Step) -> (Int, i128, Str) {
  (-(value.exact.whole % step), -value.exact.numerator, value.key)
}
