// Why putting a split into words can't panic.

part of splits

// A pin names a round that took place. No offer is more than the largest Int, so only a recipient
// who has a cap can be pinned at one.
proof fn pins_are_real(split: Split, share: Share) {
  require split.shares.has(share)
  claim share.basis.is_set_within(split.rounds.size)
  claim if share.basis is :at_cap(_) { share.recipient.cap is not none }

  all = participants_of(split.shares, split.step)
  who = share.participant(split.step)
  prove all.has(who) and share.basis.is_set_within(split.rounds.size)
  if share.basis is :at_cap(pin) {
    rate = split.rounds[pin.round]
    prove who.weight_in(pin.round) <= all.sum(each => each.weight_in(pin.round))
    prove who.weight <= rate.weight and who.lack_in(pin.round, rate) < 0
    scaling_keeps_order(rate.amount, Int.max_value(), rate.weight)
  }
}
