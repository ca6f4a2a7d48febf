// Why the record of the rounds is true: each is true when it's made, and later pins name later
// rounds, so they change nothing that an earlier one saw.

part of pinning

// Whether these rounds have taken place, and each pinned someone.
spec fn have_led_to(rounds: [Division], entries: [Entry], total: Int) -> Bool {
  all = participants_of(entries)
  are_pinned_before(entries, rounds.size)
    and (every round, rate in rounds { is_round_of(round, rate, all, total) })
    and every round in 0..rounds.size { pins_anyone(round, all) }
}

spec fn are_pinned_before(entries: [Entry], round: Int) -> Bool {
  every entry in entries {
    if entry.basis is :at_floor(pin) | :at_cap(pin) { 0 <= pin.round < round }
  }
}

spec fn new_pins_are_from(after: [Entry], before: [Entry], round: Int, rate: Division) -> Bool {
  after.size == before.size and every at in 0..after.size {
    if before[at].basis is :by_weight and after[at].basis is :at_floor(pin) | :at_cap(pin) {
      pin.round == round and rate.offers(before[at].weight, pin.offered)
    }
  }
}

proof fn current_round_sums(entries: [Entry], round: Int, rate: Division) {
  require are_pinned_before(entries, round)

  spec all = participants_of(entries)

  claim all.sum(who => who.taken_before(round)) == pinned_amount(entries)
  claim all.sum(who => who.weight_in(round)) == free_weight(entries)
  claim all.sum(who => who.lack_in(round, rate)) == shortfall(entries, rate)

  if entries.size > 0 { current_round_sums(entries[..entries.size - 1], round, rate) }
}

// Whether they're the same, apart from pins of this round or later ones.
spec fn look_alike_in(round: Int, a: [Participant], b: [Participant]) -> Bool {
  a.size == b.size and every at in 0..a.size {
    a[at].weight == b[at].weight
      and a[at].low == b[at].low
      and a[at].high == b[at].high
      and (a[at].basis == b[at].basis
        or (a[at].basis.is_free_in(round) and b[at].basis.is_free_in(round)))
  }
}

proof fn later_pins_keep_sums(round: Int, rate: Division, a: [Participant], b: [Participant]) {
  require look_alike_in(round, a, b)
  claim a.sum(who => who.taken_before(round)) == b.sum(who => who.taken_before(round))
  claim a.sum(who => who.weight_in(round)) == b.sum(who => who.weight_in(round))
  claim a.sum(who => who.lack_in(round, rate)) == b.sum(who => who.lack_in(round, rate))

  if a.size > 0 {
    later_pins_keep_sums(round, rate, a[..a.size - 1], b[..a.size - 1])
  }
}

proof fn later_pins_keep_round(
  round: Int,
  rate: Division,
  a: [Participant],
  b: [Participant],
  total: Int,
) {
  require look_alike_in(round + 1, a, b), is_round_of(round, rate, a, total)
  claim is_round_of(round, rate, b, total)
  claim if pins_anyone(round, a) { pins_anyone(round, b) }

  later_pins_keep_sums(round, rate, a, b)
}

proof fn records_round(
  earlier: [Division],
  rate: Division,
  before: [Entry],
  after: [Entry],
  limit: Limit,
  total: Int,
) {
  require have_led_to(earlier, before, total), rate.divides_rest(before, total)
  require outweighs(limit, before, rate), any entry in before { entry.broken_at(rate) == limit }
  require are_pinned_from(after, before, limit, rate)
  require new_pins_are_from(after, before, earlier.size, rate)
  claim have_led_to(earlier + [rate], after, total)

  a = participants_of(before)
  b = participants_of(after)
  prove look_alike_in(earlier.size, a, b)
  prove every round, past in earlier {
    is_round_of(round, past, b, total) and pins_anyone(round, b)
  } by {
    later_pins_keep_round(round, past, a, b, total)
  }

  current_round_sums(before, earlier.size, rate)
  later_pins_keep_sums(earlier.size, rate, a, b)
  prove every at in 0..b.size {
    b[at].is_treated_rightly(earlier.size, rate, limit == :floor)
  }

  prove is_round_of(earlier.size, rate, b, total)
}

proof fn records_last_round(earlier: [Division], rate: Division, entries: [Entry], total: Int) {
  require have_led_to(earlier, entries, total), rate.divides_rest(entries, total)
  require every entry in entries { entry.broken_at(rate) is none }
  claim are_rounds_of(earlier + [rate], participants_of(entries), total)
}

// Pinning everyone on one side would move the sum off the total, so someone is always left free.
proof fn pinning_all_moves_sum(before: [Entry], after: [Entry], limit: Limit, rate: Division) {
  require are_pinned_from(after, before, limit, rate)

  spec rise = pinned_amount(after) * rate.weight - before.sum(entry => entry.offer_at(rate))

  claim free_weight(after) >= 0
  claim if free_weight(after) == 0 {
    (if limit == :floor { rise } else { -rise })
      >= before.count(entry => entry.broken_at(rate) == limit)
  }

  if before.size > 0 {
    pinning_all_moves_sum(before[..before.size - 1], after[..before.size - 1], limit, rate)
  }
}

proof fn leaves_someone_free(
  before: [Entry],
  after: [Entry],
  total: Int,
  lower: Division,
  upper: Division,
  rate: Division,
  limit: Limit,
) {
  require rate.divides_rest(before, total), are_pinned_from(after, before, limit, rate)
  require before.count(entry => entry.broken_at(rate) == limit) > 0
  require is_bracketed(after, total, lower, upper)
  claim free_weight(after) > 0 and after.count(entry => entry.basis is :by_weight) > 0

  pinning_all_moves_sum(before, after, limit, rate)
  offers_add_up(before, rate)
  next_rate_is_between(after, total, lower, upper)
}
