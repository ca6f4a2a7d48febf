// Why putting a split into words can't panic, or leave out a tie.

part of splits

// A pin names a round that took place.
internal proof fn pins_name_rounds(split: Split) {
  claim every share in split.shares { share.basis.is_set_within(split.rounds.size) }
}

// No offer is more than the largest Int, so only a recipient who has a cap can be pinned at one.
proof fn pinned_caps_exist(split: Split, share: Share) {
  require split.shares.has(share)
  claim if share.basis is :at_cap(_) { share.recipient.cap is not none }

  all = participants_of(split.shares, split.step)
  who = share.participant(split.step)
  prove all.has(who) and share.basis.is_set_within(split.rounds.size)
  if share.basis is :at_cap(pin) {
    rate = split.rounds[pin.round]
    prove who.weight_in(pin.round) <= all.sum(each => each.weight_in(pin.round))
    prove who.weight <= rate.weight and who.lack_in(pin.round, rate) < 0
    scaling_keeps_order(rate.amount, Int.max_value(), rate.weight)
  }
}

// A share that's pinned, or has no weight or no remainder, is never tied. Limits are whole steps,
// so they leave no remainder, and it takes one to win a step.
proof fn only_remainders_tie(split: Split, share: Share) {
  require split.shares.has(share)
  claim if share.is_tied() {
    share.basis is :by_weight and share.exact.remainder(split.step) > 0
  }

  pinned_caps_exist(split, share)
  prove every other in split.shares {
    if other.has_extra_step() { other.exact.remainder(split.step) > 0 }
  } by {
    winning_takes_a_remainder(other, split.step)
  }

  limits_leave_no_remainder(share, pinning.last_of(split.rounds), split.step)
}

proof fn winning_takes_a_remainder(share: Share, step: Int) {
  require share.exact.rounds_to(share.amount, step)
  claim if share.has_extra_step() { share.exact.remainder(step) > 0 }
}

proof fn limits_leave_no_remainder(share: Share, rate: Division, step: Int) {
  require step >= 1, share.recipient.is_valid(step), share.follows(rate, step)
  require if share.basis is :at_cap(_) { share.recipient.cap is not none }
  claim if share.basis is not :by_weight { share.exact.remainder(step) == 0 }

  who = share.recipient
  if share.basis is not :by_weight {
    limit = if share.basis is :at_cap(_) {
      max(who.lowest(step), who.highest(step))
    } else {
      who.lowest(step)
    }

    prove share.exact.scaled() == limit * rate.weight

    // So the exact value is that limit, with no fraction.
    prove share.exact.whole == limit and share.exact.numerator == 0
  }
}
