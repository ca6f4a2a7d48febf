// Why a split of what's held gives everyone just what they hold: a rate of 1 adds up to the total,
// and leaves nothing to round.

part of proved

proof fn shares_are_the_weights(split: Split) {
  spec holders = splits.recipients_of(split.shares)

  require are_holders(holders, split.step), split.total == holders.sum(who => who.weight)

  claim every share in split.shares { share.amount == share.recipient.weight }

  step = split.step
  last = pinning.last_of(split.rounds)
  even = Division { amount: 1, weight: 1 }
  prove every who in holders { who.weight <= split.total }
  prove every who in holders {
    splits.fair_value(who, even, step) == who.weight and who.weight <= who.highest(step)
  }

  sum_same(
    split.shares,
    share => share.exact.scaled(),
    share => splits.fair_value(share.recipient, last, step),
  )
  if last.amount <= last.weight {
    rates_agree(holders, last, even, split.total, step)
  } else {
    rates_agree(holders, even, last, split.total, step)
  }

  prove every share in split.shares { share.amount == share.recipient.weight } by {
    whole_steps_round_to_themselves(share.exact, share.recipient.weight, share.amount, step)
  }
}

proof fn whole_steps_round_to_themselves(exact: Fraction, value: Int, amount: Int, step: Int) {
  require exact.rounds_to(amount, step), exact.scaled() == value * exact.denominator
  require value % step == 0
  claim amount == value
}
