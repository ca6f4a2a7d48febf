// Why the order of the recipients can't change an amount: the claims on Split leave room for only
// one answer.
//
// Both orders give everyone the same exact value (proofs/rates.stet). Remainders then rank alike in
// both splits, so if anyone had more in one of them, nobody could have less there, and its amounts
// would add up to more.

part of proved

// Whether they're splits of the same request, apart from the order of the recipients.
spec fn are_rivals(a: Split, b: Split) -> Bool {
  a.total == b.total
    and a.step == b.step
    and a.leftover == b.leftover
    and a.shares.all(share => share.recipient.weight >= 0)
    and b.shares.all(share => share.recipient.weight >= 0)
    and is_permutation(splits.recipients_of(a.shares), splits.recipients_of(b.shares))
    and a.shares.all_distinct(share => share.recipient.key)
    and b.shares.all_distinct(share => share.recipient.key)
}

spec fn have_same_value(x: Share, y: Share) -> Bool {
  x.exact.scaled() * y.exact.denominator == y.exact.scaled() * x.exact.denominator
}

proof fn exact_values_agree(a: Split, b: Split) {
  require are_rivals(a, b)
  claim every x in a.shares {
    every y in b.shares {
      if x.recipient == y.recipient { have_same_value(x, y) }
    }
  }

  recipients = splits.recipients_of(a.shares)
  step = a.step
  first = pinning.last_of(a.rounds)
  second = pinning.last_of(b.rounds)
  amount = min(a.total, request.room(recipients, step))

  sum_same(
    a.shares,
    share => share.exact.scaled(),
    share => splits.fair_value(share.recipient, first, step),
  )
  sum_same(
    b.shares,
    share => share.exact.scaled(),
    share => splits.fair_value(share.recipient, second, step),
  )
  if first.amount * second.weight <= second.amount * first.weight {
    rates_agree(recipients, first, second, amount, step)
  } else {
    rates_agree(recipients, second, first, amount, step)
  }
}

proof fn same_value_has_same_parts(x: Share, y: Share, step: Int) {
  require have_same_value(x, y), step >= 1
  claim x.exact.whole == y.exact.whole
  claim x.exact.remainder(step) * y.exact.denominator
    == y.exact.remainder(step) * x.exact.denominator
}

proof fn rounds_down_or_up(share: Share, step: Int) {
  require share.exact.rounds_to(share.amount, step)
  claim share.amount
    == share.exact.whole / step * step + if share.has_extra_step() { step } else { 0 }
}

// x and y are two recipients' shares in one split, and other_x and other_y theirs in the other.
proof fn no_step_changes_hands(x: Share, other_x: Share, y: Share, other_y: Share, step: Int) {
  require x.recipient == other_x.recipient,
    y.recipient == other_y.recipient,
    x.recipient.key != y.recipient.key
  require have_same_value(x, other_x), have_same_value(y, other_y)
  require x.exact.denominator == y.exact.denominator,
    other_x.exact.denominator == other_y.exact.denominator
  require x.exact.rounds_to(x.amount, step), other_x.exact.rounds_to(other_x.amount, step)
  require y.exact.rounds_to(y.amount, step), other_y.exact.rounds_to(other_y.amount, step)
  require x.amount > other_x.amount, y.amount < other_y.amount
  claim x.has_extra_step() and other_y.has_extra_step()
  claim not y.has_extra_step() and not other_x.has_extra_step()
  claim y.outranks(x, step) or other_x.outranks(other_y, step)

  same_value_has_same_parts(x, other_x, step)
  same_value_has_same_parts(y, other_y, step)
  rounds_down_or_up(x, step)
  rounds_down_or_up(y, step)
  rounds_down_or_up(other_x, step)
  rounds_down_or_up(other_y, step)
  scaling_keeps_order(x.exact.remainder(step), y.exact.remainder(step), other_x.exact.denominator)
  scaling_keeps_order(
    other_x.exact.remainder(step),
    other_y.exact.remainder(step),
    x.exact.denominator,
  )
}

spec fn value_for(shares: [Share], who: Recipient, f: fn(Share) -> Int) -> Int {
  if shares.find_where(share => share.recipient.key == who.key) is some(at) {
    f(shares[at])
  } else {
    0
  }
}

proof fn values_are_found(shares: [Share], f: fn(Share) -> Int) {
  require shares.all_distinct(share => share.recipient.key)
  claim every share in shares { value_for(shares, share.recipient, f) == f(share) }
  claim splits.recipients_of(shares).sum(who => value_for(shares, who, f)) == shares.sum(f)
}

spec fn amount_for(shares: [Share], who: Recipient) -> Int {
  value_for(shares, who, share => share.amount)
}

proof fn nobody_gets_less(a: Split, b: Split, x: Share, other_x: Share, who: Recipient) {
  require are_rivals(a, b)
  require a.shares.has(x),
    b.shares.has(other_x),
    x.recipient == other_x.recipient,
    x.amount > other_x.amount
  require splits.recipients_of(a.shares).has(who)
  claim amount_for(b.shares, who) <= amount_for(a.shares, who)

  exact_values_agree(a, b)
  values_are_found(a.shares, share => share.amount)
  values_are_found(b.shares, share => share.amount)
  permutation_has_same_items(splits.recipients_of(a.shares), splits.recipients_of(b.shares))
  if a.shares.first_where(share => share.recipient == who) is some(y)
      and b.shares.first_where(share => share.recipient == who) is some(other_y)
      and y.amount < other_y.amount {
    no_step_changes_hands(x, other_x, y, other_y, a.step)
  }
}

proof fn nobody_gets_more(a: Split, b: Split, x: Share, other_x: Share) {
  require are_rivals(a, b)
  require a.shares.has(x), b.shares.has(other_x), x.recipient == other_x.recipient
  claim x.amount <= other_x.amount

  recipients = splits.recipients_of(a.shares)
  if x.amount > other_x.amount {
    prove every who in recipients { amount_for(b.shares, who) <= amount_for(a.shares, who) } by {
      nobody_gets_less(a, b, x, other_x, who)
    }

    values_are_found(a.shares, share => share.amount)
    values_are_found(b.shares, share => share.amount)
    permutation_sum(recipients, splits.recipients_of(b.shares), who => amount_for(b.shares, who))
    prove recipients.sum(who => amount_for(a.shares, who)) == a.total - a.leftover
    prove splits.recipients_of(b.shares).sum(who => amount_for(b.shares, who))
      == b.total - b.leftover
    equal_sums_have_equal_terms(
      recipients,
      who => amount_for(b.shares, who),
      who => amount_for(a.shares, who),
    )
  }
}

spec fn pay_the_same(a: Split, b: Split) -> Bool {
  every x in a.shares {
    every y in b.shares {
      if x.recipient.key == y.recipient.key { x.amount == y.amount }
    }
  }
}

proof fn only_one_split_fits(a: Split, b: Split) {
  require are_rivals(a, b)
  claim pay_the_same(a, b)

  permutation_has_same_items(splits.recipients_of(a.shares), splits.recipients_of(b.shares))
  prove every x in a.shares {
    every y in b.shares {
      if x.recipient.key == y.recipient.key { x.amount == y.amount }
    }
  } by {
    prove splits.recipients_of(b.shares).has(x.recipient)
    nobody_gets_more(a, b, x, y)
    nobody_gets_more(b, a, y, x)
  }
}
