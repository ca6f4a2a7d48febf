// Finds each recipient's exact value, by pinning those who break a limit and dividing the rest
// again.

import ./fraction { Fraction, portion }

// One round's division of an amount among the recipients who aren't pinned, whose weights add up
// to `weight`.
pub data Division { amount: Int, weight: i128 } where amount >= 0 and weight > 0

// When a recipient was pinned, as an index into the rounds, and what that round offered it.
pub data Pin { round: Int, offered: Fraction }

// How a recipient's exact value was set.
pub type Basis = by_weight | at_floor(Pin) | at_cap(Pin) | no_weight

// A recipient whose exact value has to be from `low` to `high`.
pub data Entry { weight: Int, low: Int, high: Int, basis: Basis }
  where weight >= 0 and 0 <= low <= high

type Limit = floor | cap

pub fn Entry.new(weight: Int, low: Int, high: Int) -> Entry {
  require weight >= 0, 0 <= low <= high

  if weight == 0 { return Entry { weight, low, high: low, basis: :no_weight } }
  Entry { weight, low, high, basis: :by_weight }
}

// Divides the total until nobody breaks a limit, and returns the rounds that it took, of which
// there are none if nobody has any weight. The total must be between the sums of the lows and the
// highs.
pub fn pin_to_limits(edit entries: [Entry], total: Int) -> List<Division> {
  var rounds = List<Division>()
  while next_division(entries, total) is some(division) {
    rounds.push(division)
    limit = limit_to_pin(entries, division) else break
    for edit entry in entries {
      entry = entry.pinned_if_past(limit, division, rounds.size - 1)
    }
  }

  rounds
}

// The exact value, given the last round. Pinned values get its denominator too.
pub fn Entry.exact(self, last: Division) -> Fraction {
  if @basis is :by_weight { return portion(last.amount, @weight, last.weight) }
  Fraction { whole: @pinned_amount(), numerator: 0, denominator: last.weight }
}

fn next_division(entries: [Entry], total: Int) -> Division? {
  weight = entries.sum(entry => i128(entry.free_weight()))
  if weight == 0 { return none }
  Division { amount: total - entries.sum(entry => entry.pinned_amount()), weight }
}

// Pinning floors and caps in the same round would be wrong: what a cap frees can lift someone else
// off their floor. So only the side that's broken by more is pinned. If that's the floors, the rate
// can only fall from here, so they stay broken, and if it's the caps, it can only rise.
fn limit_to_pin(entries: [Entry], division: Division) -> Limit? {
  var limits = i128(0), weight = i128(0)
  for entry in entries {
    limit = entry.broken_limit(division) else continue
    limits += if limit == :floor { entry.low } else { entry.high }
    weight += entry.weight
  }

  if weight == 0 { return none }
  offered = i128(division.amount).mul_div(weight, division.weight, :ceiling)
    else panic("a part of the amount is no more than the amount")
  if limits >= offered { :floor } else { :cap }
}

fn Entry.broken_limit(self, division: Division) -> Limit? {
  if @basis is not :by_weight { return none }
  offered = portion(division.amount, @weight, division.weight)
  if offered.whole < @low { return :floor }
  if offered.whole > @high or (offered.whole == @high and offered.numerator > 0) { return :cap }
  none
}

fn Entry.pinned_if_past(self, limit: Limit, division: Division, round: Int) -> Entry {
  if @broken_limit(division) != limit { return self }
  pin = Pin { round, offered: portion(division.amount, @weight, division.weight) }
  Entry { ..self, basis: if limit == :floor { :at_floor(pin) } else { :at_cap(pin) } }
}

fn Entry.free_weight(self) -> Int {
  if @basis is :by_weight { @weight } else { 0 }
}

fn Entry.pinned_amount(self) -> Int {
  match @basis {
    :by_weight => 0
    :at_floor(_) | :no_weight => @low
    :at_cap(_) => @high
  }
}
