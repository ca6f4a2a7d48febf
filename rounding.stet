// Turns exact values into whole steps, by largest remainders.

part proofs/rounding

import ./fraction { Fraction }

pub type Step = Int where it >= 1

// What one recipient is due before rounding.
pub data Due { key: Str, exact: Fraction }

// An amount for each due, and the remainder that both won a step and didn't, if there's one. There
// can't be two, since a larger remainder always wins before a smaller.
pub data Rounded { amounts: List<Int>, tied_remainder: Fraction? }

// Rounds each exact value down to a multiple of the step, and gives the whole steps that are then
// left of the total to the largest remainders, one each. The exact values must have one
// denominator, and add up to the total apart from at most its last part of a step.
pub fn round_to_steps(dues: [Due], total: Int, step: Step) -> Rounded {
  proved require total >= 0 and add_up_to(dues, total, step)

  claim never panics
  claim result.amounts.size == dues.size
  claim result.amounts.sum() == total - total % step
  claim every at, due in dues { due.exact.rounds_to(result.amounts[at], step) }
  claim every winner in 0..dues.size {
    every loser in 0..dues.size {
      if result.amounts[winner] > dues[winner].exact.whole
          and result.amounts[loser] <= dues[loser].exact.whole {
        not dues[loser].outranks(dues[winner], step)
      }
    }
  }

  claim every due in dues {
    (result.tied_remainder == due.exact.past_last_step(step))
      == due.is_tied_among(dues, result.amounts, step)
  }

  var amounts = dues.map(due => rounded_down(due.exact, step))
  spec floors = amounts
  proof remainders_cover_spare_steps(dues, floors, total, step)
  prove every amount in amounts { amount >= 0 }
  spare_steps = (total - amounts.sum()) / step

  var queue = List.filled_by(dues.size, at => at)
  prove queue == range_list(0, dues.size)
  queue.sort_by(at => rank(dues[at], step))
  proof lists_each_index_once(queue, dues.size)
  prove is_ranked(queue, dues, step)
  proof winners_have_remainders(queue, dues, step, spare_steps)

  for place in 0..spare_steps {
    invariant amounts.size == dues.size and amounts.sum() == floors.sum() + place * step
    invariant every other, at in queue {
      amounts[at] == floors[at] + if other < place { step } else { 0 }
    }

    proof scaling_keeps_order(place, spare_steps, step)
    prove 0 <= queue[place] < dues.size
    prove every amount in amounts { 0 <= amount <= amounts.sum() }
    amounts[queue[place]] += step
  }

  prove every due in dues {
    due.is_tied_among(dues, amounts, step)
      == is_across_cut(due.exact.remainder(step), queue, dues, step, spare_steps)
  } by {
    ties_are_across_cut(due, queue, dues, amounts, step, spare_steps)
  }

  Rounded { amounts, tied_remainder: tied_remainder(queue, dues, step, spare_steps) }
}

// Equal remainders stand together in the queue, so a tie takes in the last winner and the first
// loser.
fn tied_remainder(queue: [Int], dues: [Due], step: Step, winners: Int) -> Fraction? {
  proved require 0 <= winners <= queue.size and every at in queue { 0 <= at < dues.size }
  proved require every due in dues { due.exact.denominator == denominator_of(dues) }
  claim every due in dues {
    (result == due.exact.past_last_step(step))
      == is_across_cut(due.exact.remainder(step), queue, dues, step, winners)
  }

  if winners == 0 or winners == queue.size { return none }

  last_won = dues[queue[winners - 1]].exact.past_last_step(step)
  first_lost = dues[queue[winners]].exact.past_last_step(step)
  if last_won == first_lost { last_won } else { none }
}

fn rounded_down(exact: Fraction, step: Step) -> Int { exact.whole - exact.whole % step }

// Sorts the largest remainder first, and equal ones by key.
fn rank(due: Due, step: Step) -> (Int, i128, Str) {
  (-(due.exact.whole % step), -due.exact.numerator, due.key)
}

// The claims above are written in these terms.

pub spec fn add_up_to(dues: [Due], total: Int, step: Int) -> Bool {
  denominator = denominator_of(dues)
  step >= 1
    and (every due in dues { due.exact.denominator == denominator })
    and (total - total % step) * denominator
      <= dues.sum(due => due.exact.scaled())
      <= total * denominator
}

pub spec fn denominator_of(dues: [Due]) -> Int {
  if dues.size == 0 { 1 } else { dues[0].exact.denominator }
}

// Whether this has the larger remainder, or an equal one and the earlier key.
pub spec fn Due.outranks(self, other: Due, step: Int) -> Bool {
  mine = @exact.remainder(step)
  theirs = other.exact.remainder(step)
  mine > theirs or (mine == theirs and @key < other.key)
}

// Whether this has the remainder of one that's rounded up to its amount, and of one that isn't.
pub spec fn Due.is_tied_among(self, dues: [Due], amounts: [Int], step: Int) -> Bool {
  mine = @exact.remainder(step)
  amounts.size == dues.size
    and (any at, due in dues {
      due.exact.remainder(step) == mine and amounts[at] > due.exact.whole
    })
    and any at, due in dues {
      due.exact.remainder(step) == mine and amounts[at] <= due.exact.whole
    }
}
