// Prints fractions for the tests' models, with none of the package's code.

fn gcd(a: i128, b: i128) -> i128 {
  if b == 0 { a } else { gcd(b, a % b) }
}

pub fn mixed_number(numerator: i128, denominator: i128) -> Text {
  common = gcd(numerator, denominator)
  top = numerator / common
  bottom = denominator / common
  if bottom == 1 { return "{top}" }
  if top < bottom { "{top}/{bottom}" } else { "{top / bottom} {top % bottom}/{bottom}" }
}
