// Why a pin never has to be undone.
//
// Call the rate of the latest round that pinned floors `upper`, and that of the latest that pinned
// caps `lower`. At `upper` the entries would take at least the total, even with no help from the
// floors that aren't pinned, and at `lower` they'd take at most the total, even ignoring the caps
// that aren't. So every later rate is between the two, where each pinned limit is still broken.

part of pinning

spec fn Division.is_at_most(self, other: Division) -> Bool {
  @amount * other.weight <= other.amount * @weight
}

spec fn free_weight(entries: [Entry]) -> Int { entries.sum(entry => entry.free_weight()) }
spec fn pinned_amount(entries: [Entry]) -> Int { entries.sum(entry => entry.pinned_amount()) }

spec fn Division.divides_rest(self, entries: [Entry], total: Int) -> Bool {
  @amount == total - pinned_amount(entries) and @weight == free_weight(entries)
}

spec fn Entry.broken_at(self, rate: Division) -> Limit? {
  if @basis is not :by_weight { return none }
  if rate.amount * @weight < @low * rate.weight { return :floor }
  if rate.amount * @weight > @high * rate.weight { return :cap }
  none
}

spec fn Entry.broken_amount(self, rate: Division) -> Int {
  if @broken_at(rate) is some(limit) {
    if limit == :floor { @low } else { @high }
  } else {
    0
  }
}

spec fn Entry.broken_weight(self, rate: Division) -> Int {
  if @broken_at(rate) is none { 0 } else { @weight }
}

// How much more than it's offered the entries would take, if they all kept to their limits.
spec fn shortfall(entries: [Entry], rate: Division) -> Int {
  entries.sum(entry => entry.broken_amount(rate)) * rate.weight
    - rate.amount * entries.sum(entry => entry.broken_weight(rate))
}

spec fn outweighs(limit: Limit, entries: [Entry], rate: Division) -> Bool {
  (limit == :floor) == (shortfall(entries, rate) >= 0)
}

spec fn Entry.is_pinned_from(self, before: Entry, limit: Limit, rate: Division) -> Bool {
  if before.broken_at(rate) != limit { return self == before }
  @weight == before.weight
    and @low == before.low
    and @high == before.high
    and if limit == :floor { @basis is :at_floor(_) } else { @basis is :at_cap(_) }
}

spec fn are_pinned_from(after: [Entry], before: [Entry], limit: Limit, rate: Division) -> Bool {
  after.size == before.size
    and every at in 0..after.size { after[at].is_pinned_from(before[at], limit, rate) }
}

spec fn Entry.ignoring_floor(self, rate: Division) -> Int {
  if @basis is not :by_weight { return @pinned_amount() * rate.weight }
  min(rate.amount * @weight, @high * rate.weight)
}

spec fn Entry.ignoring_cap(self, rate: Division) -> Int {
  if @basis is not :by_weight { return @pinned_amount() * rate.weight }
  max(rate.amount * @weight, @low * rate.weight)
}

spec fn Entry.stays_pinned(self, lower: Division, upper: Division) -> Bool {
  (if @basis is :at_floor(_) { upper.amount * @weight < @low * upper.weight })
    and if @basis is :at_cap(_) { lower.amount * @weight > @high * lower.weight }
}

spec fn is_bracketed(entries: [Entry], total: Int, lower: Division, upper: Division) -> Bool {
  (every entry in entries { entry.stays_pinned(lower, upper) })
    and entries.sum(entry => entry.ignoring_floor(upper)) >= total * upper.weight
    and entries.sum(entry => entry.ignoring_cap(lower)) <= total * lower.weight
}

// What the entries would take at a rate, if only the pinned limits counted.
spec fn Entry.offer_at(self, rate: Division) -> Int {
  @pinned_amount() * rate.weight + rate.amount * @free_weight()
}

proof fn offers_add_up(entries: [Entry], rate: Division) {
  claim entries.sum(entry => entry.offer_at(rate))
    == pinned_amount(entries) * rate.weight + rate.amount * free_weight(entries)

  if entries.size > 0 { offers_add_up(entries[..entries.size - 1], rate) }
}

proof fn next_rate_is_between(entries: [Entry], total: Int, lower: Division, upper: Division) {
  require is_bracketed(entries, total, lower, upper)

  spec rest = total - pinned_amount(entries)

  claim rest * upper.weight <= upper.amount * free_weight(entries)
  claim lower.amount * free_weight(entries) <= rest * lower.weight
  claim rest >= 0

  offers_add_up(entries, upper)
  sum_le(entries, entry => entry.ignoring_floor(upper), entry => entry.offer_at(upper))
  offers_add_up(entries, lower)
  sum_le(entries, entry => entry.offer_at(lower), entry => entry.ignoring_cap(lower))
}

// A floor that's broken at one rate is broken at any lower one, and a cap at any higher one.
proof fn limits_stay_broken(entry: Entry, a: Division, b: Division) {
  require a.is_at_most(b)
  claim if b.amount * entry.weight < entry.low * b.weight {
    a.amount * entry.weight < entry.low * a.weight
  }

  claim if a.amount * entry.weight > entry.high * a.weight {
    b.amount * entry.weight > entry.high * b.weight
  }
}

// The side that's broken by more has someone on it.
proof fn broken_sides(entries: [Entry], rate: Division) {
  spec weight = entries.sum(entry => entry.broken_weight(rate))

  claim 0 <= weight <= free_weight(entries)
  claim (weight == 0) == every entry in entries { entry.broken_at(rate) is none }
  claim if every entry in entries { entry.broken_at(rate) != :cap } {
    shortfall(entries, rate) >= 0
  }

  claim if every entry in entries { entry.broken_at(rate) != :floor } {
    shortfall(entries, rate) <= -min(weight, 1)
  }

  if entries.size > 0 { broken_sides(entries[..entries.size - 1], rate) }
}

proof fn pinning_shifts_sums(
  before: [Entry],
  after: [Entry],
  limit: Limit,
  rate: Division,
  other: Division,
) {
  require are_pinned_from(after, before, limit, rate)
  require if limit == :floor { other.is_at_most(rate) } else { rate.is_at_most(other) }

  spec taken = before.sum(entry => entry.offer_at(rate)) + shortfall(before, rate)

  claim if limit == :floor {
    after.sum(entry => entry.ignoring_floor(rate)) == taken
      and after.sum(entry => entry.ignoring_cap(other))
        == before.sum(entry => entry.ignoring_cap(other))
  } else {
    after.sum(entry => entry.ignoring_cap(rate)) == taken
      and after.sum(entry => entry.ignoring_floor(other))
        == before.sum(entry => entry.ignoring_floor(other))
  }

  if before.size > 0 {
    last = before.size - 1
    pinning_shifts_sums(before[..last], after[..last], limit, rate, other)
    if limit == :floor {
      limits_stay_broken(before[last], other, rate)
    } else {
      limits_stay_broken(before[last], rate, other)
    }
  }
}

proof fn stays_bracketed(
  before: [Entry],
  after: [Entry],
  total: Int,
  lower: Division,
  upper: Division,
  rate: Division,
  limit: Limit,
) {
  require is_bracketed(before, total, lower, upper), lower.is_at_most(rate), rate.is_at_most(upper)
  require rate.divides_rest(before, total), outweighs(limit, before, rate)
  require are_pinned_from(after, before, limit, rate)
  claim if limit == :floor {
    is_bracketed(after, total, lower, rate)
  } else {
    is_bracketed(after, total, rate, upper)
  }

  offers_add_up(before, rate)
  pinning_shifts_sums(before, after, limit, rate, if limit == :floor { lower } else { upper })
}

proof fn ends_settled(
  entries: [Entry],
  total: Int,
  lower: Division,
  upper: Division,
  rate: Division,
) {
  require is_bracketed(entries, total, lower, upper), lower.is_at_most(rate), rate.is_at_most(upper)
  require free_weight(entries) == 0
    or (rate.divides_rest(entries, total)
      and every entry in entries { entry.broken_at(rate) is none })
  claim every entry in entries { entry.is_settled(rate) }
  claim entries.sum(entry => entry.value_at(rate)) == total * rate.weight

  next_rate_is_between(entries, total, lower, upper)
  prove every entry in entries {
    entry.is_settled(rate) and entry.value_at(rate) == entry.offer_at(rate)
  }

  offers_add_up(entries, rate)
}

proof fn pins_someone(before: [Entry], after: [Entry], limit: Limit, rate: Division) {
  require are_pinned_from(after, before, limit, rate)
  claim after.count(entry => entry.basis is :by_weight)
      + before.count(entry => entry.broken_at(rate) == limit)
    == before.count(entry => entry.basis is :by_weight)

  if before.size > 0 {
    pins_someone(before[..before.size - 1], after[..before.size - 1], limit, rate)
  }
}
