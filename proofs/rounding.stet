// Why there's a remainder for every spare step: the remainders add up to at least the spare steps,
// and each is less than one. And why the last winner and the first loser are enough to find a tie.

part of rounding

spec fn is_ranked(queue: [Int], dues: [Due], step: Int) -> Bool {
  (every at in queue { 0 <= at < dues.size }) and every later in 0..queue.size {
    every earlier in 0..later { not dues[queue[later]].outranks(dues[queue[earlier]], step) }
  }
}

spec fn remainder_at(dues: [Due], at: Int, step: Int) -> Int {
  if 0 <= at < dues.size { dues[at].exact.remainder(step) } else { 0 }
}

spec fn are_rounded_down(floors: [Int], dues: [Due], step: Int) -> Bool {
  step >= 1
    and floors.size == dues.size
    and every at, due in dues { floors[at] == due.exact.whole - due.exact.whole % step }
}

proof fn floors_and_remainders_add_up(dues: [Due], floors: [Int], step: Int, denominator: Int) {
  require are_rounded_down(floors, dues, step),
    every due in dues { due.exact.denominator == denominator }
  claim dues.sum(due => due.exact.scaled())
    == floors.sum() * denominator + dues.sum(due => due.exact.remainder(step))
  claim floors.sum() == dues.sum(due => due.exact.whole / step) * step
  claim floors.sum() >= 0 and dues.sum(due => due.exact.remainder(step)) >= 0

  if dues.size > 0 {
    last = dues.size - 1
    floors_and_remainders_add_up(dues[..last], floors[..last], step, denominator)
  }
}

proof fn remainders_cover_spare_steps(dues: [Due], floors: [Int], total: Int, step: Int) {
  require are_rounded_down(floors, dues, step), total >= 0, add_up_to(dues, total, step)

  spec spare_steps = (total - floors.sum()) / step

  claim 0 <= floors.sum() <= total
  claim floors.sum() + spare_steps * step == total - total % step
  claim dues.sum(due => due.exact.remainder(step)) >= spare_steps * step * denominator_of(dues)

  floors_and_remainders_add_up(dues, floors, step, denominator_of(dues))
}

proof fn lists_each_index_once(queue: [Int], size: Int) {
  require size >= 0, is_permutation(queue, range_list(0, size))
  claim queue.size == size and every at in queue { 0 <= at < size }
  claim every at in 0..size { queue.has(at) }
  claim queue.all_distinct(at => at)
}

proof fn winners_have_remainders(queue: [Int], dues: [Due], step: Int, winners: Int) {
  require step >= 1, is_permutation(queue, range_list(0, dues.size)), is_ranked(queue, dues, step)
  require every due in dues { due.exact.denominator == denominator_of(dues) }
  require dues.sum(due => due.exact.remainder(step)) >= winners * step * denominator_of(dues)
  claim winners <= queue.size
  claim every place in 0..winners { remainder_at(dues, queue[place], step) > 0 }

  one_step = step * denominator_of(dues)
  permutation_sum(queue, range_list(0, dues.size), at => remainder_at(dues, at, step))
  prove queue.sum(at => remainder_at(dues, at, step)) == dues.sum(due => due.exact.remainder(step))

  sum_bounds(queue, at => remainder_at(dues, at, step), 0, one_step)
  scaling_keeps_order(winners, queue.size, one_step)

  // If one had no remainder, nor would any after it, and those before it are too few.
  prove every place in 0..winners { remainder_at(dues, queue[place], step) > 0 } by {
    if remainder_at(dues, queue[place], step) == 0 {
      sum_bounds(queue[..place], at => remainder_at(dues, at, step), 0, one_step)
      sum_bounds(queue[place..], at => remainder_at(dues, at, step), 0, 0)
      scaling_keeps_order(place, winners, one_step)
    }
  }
}

// Whether the last winner and the first loser both have this remainder.
spec fn is_across_cut(remainder: Int, queue: [Int], dues: [Due], step: Int, winners: Int) -> Bool {
  0 < winners < queue.size
    and remainder_at(dues, queue[winners - 1], step) == remainder
    and remainder_at(dues, queue[winners], step) == remainder
}

// Remainders never rise along the queue, so all who stand between two equal ones have it too.
proof fn ties_are_across_cut(
  due: Due,
  queue: [Int],
  dues: [Due],
  amounts: [Int],
  step: Int,
  winners: Int,
) {
  require is_ranked(queue, dues, step), every at in 0..dues.size { queue.has(at) }
  require amounts.size == dues.size
  require every place, at in queue { (amounts[at] > dues[at].exact.whole) == (place < winners) }

  spec mine = due.exact.remainder(step)

  claim due.is_tied_among(dues, amounts, step) == is_across_cut(mine, queue, dues, step, winners)
}
