// Why there's a remainder for every leftover step: the remainders add up to at least those steps,
// and each is less than one. And why the last winner and the first loser are enough to find a tie.

part of rounding

spec fn is_ranked(queue: [Int], values: [ExactValue], step: Int) -> Bool {
  (every at in queue { 0 <= at < values.size }) and every later in 0..queue.size {
    every earlier in 0..later {
      not values[queue[later]].outranks(values[queue[earlier]], step)
    }
  }
}

spec fn remainder_at(values: [ExactValue], at: Int, step: Int) -> Int {
  if 0 <= at < values.size { values[at].exact.remainder(step) } else { 0 }
}

spec fn are_rounded_down(rounded_down: [Int], values: [ExactValue], step: Int) -> Bool {
  step >= 1 and rounded_down.size == values.size and every at, value in values {
    rounded_down[at] == value.exact.whole - value.exact.whole % step
  }
}

proof fn steps_and_remainders_add_up(
  values: [ExactValue],
  rounded_down: [Int],
  step: Int,
  denominator: Int,
) {
  require are_rounded_down(rounded_down, values, step),
    every value in values { value.exact.denominator == denominator }
  claim values.sum(value => value.exact.scaled())
    == rounded_down.sum() * denominator + values.sum(value => value.exact.remainder(step))
  claim rounded_down.sum() == values.sum(value => value.exact.whole / step) * step
  claim rounded_down.sum() >= 0 and values.sum(value => value.exact.remainder(step)) >= 0

  if values.size > 0 {
    last = values.size - 1
    steps_and_remainders_add_up(values[..last], rounded_down[..last], step, denominator)
  }
}

proof fn remainders_cover_leftover_steps(
  values: [ExactValue],
  rounded_down: [Int],
  total: Int,
  step: Int,
) {
  require are_rounded_down(rounded_down, values, step), total >= 0, add_up_to(values, total, step)

  spec leftover_steps = (total - rounded_down.sum()) / step

  claim 0 <= rounded_down.sum() <= total
  claim rounded_down.sum() + leftover_steps * step == total - total % step
  claim values.sum(value => value.exact.remainder(step))
    >= leftover_steps * step * denominator_of(values)

  steps_and_remainders_add_up(values, rounded_down, step, denominator_of(values))
}

proof fn lists_each_index_once(queue: [Int], size: Int) {
  require size >= 0, is_permutation(queue, range_list(0, size))
  claim queue.size == size and every at in queue { 0 <= at < size }
  claim every at in 0..size { queue.has(at) }
  claim queue.all_distinct(at => at)
}

proof fn winners_have_remainders(queue: [Int], values: [ExactValue], step: Int, winners: Int) {
  require step >= 1,
    is_permutation(queue, range_list(0, values.size)),
    is_ranked(queue, values, step)
  require every value in values { value.exact.denominator == denominator_of(values) }
  require values.sum(value => value.exact.remainder(step))
    >= winners * step * denominator_of(values)
  claim winners <= queue.size
  claim every place in 0..winners { remainder_at(values, queue[place], step) > 0 }

  one_step = step * denominator_of(values)
  permutation_sum(queue, range_list(0, values.size), at => remainder_at(values, at, step))
  prove queue.sum(at => remainder_at(values, at, step))
    == values.sum(value => value.exact.remainder(step))

  sum_bounds(queue, at => remainder_at(values, at, step), 0, one_step)
  scaling_keeps_order(winners, queue.size, one_step)

  // If one had no remainder, nor would any after it, and those before it are too few.
  prove every place in 0..winners { remainder_at(values, queue[place], step) > 0 } by {
    if remainder_at(values, queue[place], step) == 0 {
      sum_bounds(queue[..place], at => remainder_at(values, at, step), 0, one_step)
      sum_bounds(queue[place..], at => remainder_at(values, at, step), 0, 0)
      scaling_keeps_order(place, winners, one_step)
    }
  }
}

// Whether the last winner and the first loser both have this remainder.
spec fn is_across_cut(
  remainder: Int,
  queue: [Int],
  values: [ExactValue],
  step: Int,
  winners: Int,
) -> Bool {
  0 < winners < queue.size
    and remainder_at(values, queue[winners - 1], step) == remainder
    and remainder_at(values, queue[winners], step) == remainder
}

// Remainders never rise along the queue, so all who stand between two equal ones have it too.
proof fn ties_are_across_cut(
  value: ExactValue,
  queue: [Int],
  values: [ExactValue],
  amounts: [Int],
  step: Int,
  winners: Int,
) {
  require is_ranked(queue, values, step), every at in 0..values.size { queue.has(at) }
  require amounts.size == values.size
  require every place, at in queue { (amounts[at] > values[at].exact.whole) == (place < winners) }

  spec mine = value.exact.remainder(step)

  claim value.is_tied_among(values, amounts, step)
    == is_across_cut(mine, queue, values, step, winners)
}
