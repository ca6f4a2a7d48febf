// The terms in which claims speak of a fraction. None of this is compiled.

part of fraction

// The number times its denominator, which lets claims about it use whole numbers.
pub spec fn Fraction.scaled(self) -> Int { @whole * @denominator + @numerator }

// What's over the last whole step, scaled in the same way.
pub spec fn Fraction.remainder(self, step: Int) -> Int {
  if step < 1 { 0 } else { @whole % step * @denominator + @numerator }
}

// Whether the amount is a multiple of the step, and less than one step from this number.
pub spec fn Fraction.rounds_to(self, amount: Int, step: Int) -> Bool {
  step >= 1
    and amount % step == 0
    and (amount - step) * @denominator < @scaled() < (amount + step) * @denominator
}
