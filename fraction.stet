// Exact amounts that needn't be whole.

part fraction_rules

// The number `whole + numerator / denominator`. It isn't in lowest terms, so that the exact values
// of one split all have the same denominator and can be compared part by part.
pub data Fraction { whole: Int, numerator: i128, denominator: i128 }
  where whole >= 0 and 0 <= numerator < denominator

// What's over the last whole step.
internal fn Fraction.past_last_step(self, step: Int) -> Fraction {
  require step >= 1
  claim result.denominator == @denominator and result.scaled() == @remainder(step)

  Fraction { ..self, whole: @whole % step }
}

// Prints in lowest terms, as "33 1/3", "1/3" or "33".
pub Fraction is Shown {
  fn text(self) -> Text {
    if @numerator == 0 { return "{@whole}" }

    common = common_divisor(@denominator, @numerator)
    part = "{@numerator / common}/{@denominator / common}"
    if @whole == 0 { part } else { "{@whole} {part}" }
  }
}

// Returns `amount * weight / total_weight`, exactly.
pub fn portion(amount: Int, weight: Int, total_weight: i128) -> Fraction {
  require amount >= 0, 0 <= weight <= total_weight, total_weight > 0
  claim result.denominator == total_weight and result.scaled() == amount * weight

  product = i128(amount) * weight
  Fraction {
    whole: Int(product / total_weight),
    numerator: product % total_weight,
    denominator: total_weight,
  }
}

// The greatest common divisor. The one in std only takes Ints.
fn common_divisor(a: i128, b: i128) -> i128 {
  require a > 0, b >= 0
  claim result > 0

  var divisor = a, rest = b
  while rest > 0 {
    decreases rest

    (divisor, rest) = (rest, divisor % rest)
  }

  divisor
}
