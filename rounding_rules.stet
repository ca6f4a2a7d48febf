// The terms in which claims say how exact values are rounded. None of this is compiled.

part of rounding

pub spec fn add_up_to(values: [ExactValue], total: Int, step: Int) -> Bool {
  denominator = denominator_of(values)
  step >= 1
    and (every value in values { value.exact.denominator == denominator })
    and (total - total % step) * denominator
      <= values.sum(value => value.exact.scaled())
      <= total * denominator
}

pub spec fn denominator_of(values: [ExactValue]) -> Int {
  if values.size == 0 { 1 } else { values[0].exact.denominator }
}

// Whether this has the larger remainder, or an equal one and the earlier key.
pub spec fn ExactValue.outranks(self, other: ExactValue, step: Int) -> Bool {
  mine = @exact.remainder(step)
  theirs = other.exact.remainder(step)
  mine > theirs or (mine == theirs and @key < other.key)
}

// Whether this has the remainder of one that's rounded up to its amount, and of one that isn't.
pub spec fn ExactValue.is_tied_among(
  self,
  values: [ExactValue],
  amounts: [Int],
  step: Int,
) -> Bool {
  mine = @exact.remainder(step)
  amounts.size == values.size
    and (any at, value in values {
      value.exact.remainder(step) == mine and amounts[at] > value.exact.whole
    })
    and any at, value in values {
      value.exact.remainder(step) == mine and amounts[at] <= value.exact.whole
    }
}
