// Finds each recipient's exact value, by pinning those who break a limit and dividing the rest
// again.

part pinning_rules, proofs/pinning, proofs/rounds

import ./fraction { Fraction, portion }

// One round's division of an amount among the recipients who aren't pinned, whose weights add up
// to `weight`.
pub data Division { amount: Int, weight: i128 } where amount >= 0 and weight > 0

// When a recipient was pinned, as an index into the rounds, and what that round offered it.
pub data Pin { round: Int, offered: Fraction }

// How a recipient's exact value was set.
pub type Basis = by_weight | at_floor(Pin) | at_cap(Pin) | no_weight

// A recipient whose exact value has to be from `low` to `high`.
pub data Entry { weight: Int, low: Int, high: Int, basis: Basis }
  where weight >= 0
    and 0 <= low <= high
    and (if basis is :no_weight { weight == 0 and low == high } else { weight > 0 })

type Limit = floor | cap

pub fn Entry.new(weight: Int, low: Int, high: Int) -> Entry {
  require weight >= 0, 0 <= low <= high

  if weight == 0 { return Entry { weight, low, high: low, basis: :no_weight } }
  Entry { weight, low, high, basis: :by_weight }
}

// Divides the total until nobody breaks a limit, and returns the rounds that it took, of which
// there are none if nobody has any weight. The total must be between the sums of the lows and the
// highs.
pub fn pin_to_limits(edit entries: [Entry], total: Int) -> List<Division> {
  proved require every entry in entries { entry.basis is :by_weight | :no_weight }
  proved require entries.sum(entry => entry.low) <= total <= entries.sum(entry => entry.high)

  spec last = last_of(result)

  claim never panics
  claim terminates
  claim have_same_terms(entries, old entries)
  claim every entry in entries { entry.is_settled(last) }
  claim entries.sum(entry => entry.value_at(last)) == total * last.weight
  claim result.size <= entries.size
  claim are_rounds_of(result, participants_of(entries), total)

  // Every later round's rate is between these two.
  spec var lower = Division { amount: 0, weight: 1 }
  spec var upper = Division { amount: Int.max_value(), weight: 1 }

  // Each round but the last pins someone, so there are never more rounds than entries.
  var rounds = List<Division>()
  for round in 0..entries.size {
    // This is why no pin has to be undone.
    invariant is_bracketed(entries, total, lower, upper)

    // It still holds at the last round's rate, which sets the exact values.
    invariant lower.is_at_most(last_of(rounds)) and last_of(rounds).is_at_most(upper)

    // The rounds so far are truly recorded, and each pinned someone and left someone free.
    invariant have_led_to(rounds, entries, total)
    invariant rounds.is_empty() or entries.count(entry => entry.basis is :by_weight) > 0
    invariant entries.count(entry => entry.basis is :by_weight) <= entries.size - round

    proof next_rate_is_between(entries, total, lower, upper)
    division = next_division(entries, total) else break
    spec earlier = rounds
    rounds.push(division)
    limit = limit_to_pin(entries, division) else {
      proof records_last_round(earlier, division, entries, total)
      break
    }

    spec before = entries
    pin_all_past(edit entries, limit, division, round)
    proof stays_bracketed(before, entries, total, lower, upper, division, limit)
    proof pins_someone(before, entries, limit, division)
    prove before.count(entry => entry.broken_at(division) == limit) > 0
    spec lower = if limit == :cap { division } else { lower }
    spec upper = if limit == :floor { division } else { upper }
    proof records_round(earlier, division, before, entries, limit, total)
    proof leaves_someone_free(before, entries, total, lower, upper, division, limit)
  }

  proof ends_settled(entries, total, lower, upper, last_of(rounds))
  rounds
}

// The round that sets the exact values. With no rounds, there's nothing to divide.
pub fn last_of(rounds: [Division]) -> Division {
  rounds.last() else Division { amount: 0, weight: 1 }
}

// The exact value, given the last round. Pinned values get its denominator too.
pub fn Entry.exact(self, last: Division) -> Fraction {
  proved require @is_settled(last)
  claim result.denominator == last.weight and result.scaled() == @value_at(last)

  if @basis is :by_weight { return portion(last.amount, @weight, last.weight) }
  Fraction { whole: @pinned_amount(), numerator: 0, denominator: last.weight }
}

fn next_division(entries: [Entry], total: Int) -> Division? {
  proved require pinned_amount(entries) <= total
  claim never panics
  claim (result is none) == (free_weight(entries) == 0)
  claim if result is some(division) { division.divides_rest(entries, total) }

  weight = entries.sum(entry => i128(entry.free_weight()))
  if weight == 0 { return none }
  Division { amount: total - entries.sum(entry => entry.pinned_amount()), weight }
}

// Pinning floors and caps in the same round would be wrong: what a cap frees can lift someone else
// off their floor. So only the side that's broken by more is pinned. If that's the floors, the rate
// can only fall from here, so they stay broken, and if it's the caps, it can only rise.
fn limit_to_pin(entries: [Entry], division: Division) -> Limit? {
  proved require division.weight == free_weight(entries)
  claim never panics
  claim if result is none {
    every entry in entries { entry.broken_at(division) is none }
  }

  claim if result is some(limit) { outweighs(limit, entries, division) }
  claim if result is some(limit) {
    any entry in entries { entry.broken_at(division) == limit }
  }

  var limits = i128(0), weight = i128(0)
  for at, entry in entries {
    invariant limits == entries[..at].sum(each => each.broken_amount(division))
    invariant weight == entries[..at].sum(each => each.broken_weight(division))

    limit = entry.broken_limit(division) else continue
    limits += if limit == :floor { entry.low } else { entry.high }
    weight += entry.weight
  }

  proof broken_sides(entries, division)
  if weight == 0 { return none }
  offered = i128(division.amount).mul_div(weight, division.weight, :ceiling) else never
  prove (offered - 1) * division.weight < division.amount * weight <= offered * division.weight
  if limits >= offered { :floor } else { :cap }
}

fn Entry.broken_limit(self, division: Division) -> Limit? {
  proved require @free_weight() <= division.weight
  claim never panics
  claim result == @broken_at(division)

  if @basis is not :by_weight { return none }
  offered = portion(division.amount, @weight, division.weight)
  if offered.whole < @low { return :floor }
  if offered.whole > @high or (offered.whole == @high and offered.numerator > 0) { return :cap }
  none
}

fn pin_all_past(edit entries: [Entry], limit: Limit, division: Division, round: Int) {
  proved require division.weight == free_weight(entries)
  claim never panics
  claim are_pinned_from(entries, old entries, limit, division)
  claim new_pins_are_from(entries, old entries, round, division)

  for edit entry in entries {
    if entry.broken_limit(division) != limit { continue }
    pin = Pin { round, offered: portion(division.amount, entry.weight, division.weight) }
    entry.basis = if limit == :floor { :at_floor(pin) } else { :at_cap(pin) }
  }
}

fn Entry.free_weight(self) -> Int {
  if @basis is :by_weight { @weight } else { 0 }
}

fn Entry.pinned_amount(self) -> Int {
  match @basis {
    :by_weight => 0
    :at_floor(_) | :no_weight => @low
    :at_cap(_) => @high
  }
}
