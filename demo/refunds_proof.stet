// Proves README.md's recipe for refunds, from outside it, so that callers have no proofs to copy. A
// new ledger is sound and every move keeps it so, which covers any mix of moves.

import ../pinning
import ../proved { rates_agree }
import ../request
import ../splits { Division, Fraction, Payout, Recipient, Split }
import ./refunds { Ledger }

// Nobody holds less than 0, and once all that was received is refunded, everyone holds 0.
spec fn does_no_harm(ledger: Ledger) -> Bool {
  every holding in ledger.holdings {
    holding >= 0 and if ledger.refunded == ledger.payout.received { holding == 0 }
  }
}

spec fn refund_step(ledger: Ledger) -> Int {
  if ledger.is_handed_over { 1 } else { ledger.split.step }
}

// Whether it does no harm now, and its books balance, so that no later move can do any.
spec fn is_sound(ledger: Ledger) -> Bool {
  split = ledger.split
  received = ledger.payout.received
  ungiven = if ledger.is_handed_over { 0 } else { received % split.step }
  does_no_harm(ledger)
    and ledger.payout.total == split.total
    and ledger.payout.step == split.step
    and ledger.payout.accounts.size == split.shares.size
    and ledger.holdings.size == split.shares.size
    and (every holding in ledger.holdings { holding % refund_step(ledger) == 0 })
    and 0 <= ledger.waiting <= ledger.refunded <= received
    and ledger.holdings.sum() + ungiven - ledger.waiting == received - ledger.refunded
    and (if ledger.is_handed_over { received == split.total })
    and if ledger.refunds is some(row) { has_to_come(row, ledger.holdings, refund_step(ledger)) }
}

// Whether what the payout has still to pay each recipient is just what it holds.
spec fn has_to_come(row: Payout, holdings: [Int], step: Int) -> Bool {
  row.step == step
    and row.received % row.step == 0
    and row.total - row.received == holdings.sum()
    and row.accounts.size == holdings.size
    and every at, account in row.accounts { account.share - account.running_total == holdings[at] }
}

pub fn start(split: Split) -> Ledger {
  claim is_sound(result) and result.payout.received == 0 and result.refunded == 0

  Ledger(split)
}

pub fn pay(edit ledger: Ledger, payment: Int) -> List<Int> {
  proved require is_sound(ledger)
  claim is_sound(ledger)
  claim if fails { ledger == old ledger }
  claim if succeeds {
    are_added(result, old ledger.holdings, ledger.holdings)
      and ledger.payout.received == old ledger.payout.received + payment
      and ledger.refunded == old ledger.refunded
  }

  spec before = ledger
  amounts = ledger.pay(payment)
  prove are_added(amounts, before.holdings, ledger.holdings)

  // The holdings grow by as much as the running totals do.
  spec earlier = before.payout.accounts.map(account => account.running_total)
  spec later = ledger.payout.accounts.map(account => account.running_total)
  proof sums_add(amounts, earlier, later)
  proof sums_add(amounts, before.holdings, ledger.holdings)
  prove earlier.sum() == before.payout.received - before.payout.received % ledger.split.step
  prove later.sum() == ledger.payout.received - ledger.payout.received % ledger.split.step
  prove every amount in amounts { amount % ledger.split.step == 0 }
  proof steps_add(amounts, before.holdings, ledger.holdings, refund_step(ledger))
  amounts
}

pub fn hand_over(edit ledger: Ledger, key: Str) -> List<Int> {
  proved require is_sound(ledger)
  claim is_sound(ledger)
  claim if fails { ledger == old ledger }
  claim if succeeds {
    are_added(result, old ledger.holdings, ledger.holdings)
      and ledger.payout == old ledger.payout
      and ledger.refunded == old ledger.refunded
  }

  spec before = ledger
  amounts = ledger.hand_leftover_to(key)
  prove are_added(amounts, before.holdings, ledger.holdings)
  proof sums_add(amounts, before.holdings, ledger.holdings)
  prove every at, share in ledger.split.shares {
    amounts[at] == if share.recipient.key == key { ledger.split.leftover } else { 0 }
  }

  prove amounts.sum() == ledger.split.leftover
  amounts
}

pub fn refund(edit ledger: Ledger, amount: Int) -> List<Int> {
  proved require is_sound(ledger)
  claim is_sound(ledger)
  claim succeeds == (0 <= amount <= old ledger.payout.received - old ledger.refunded)
  claim if fails { ledger == old ledger }
  claim if succeeds {
    are_added(result, ledger.holdings, old ledger.holdings)
      and ledger.payout == old ledger.payout
      and ledger.refunded == old ledger.refunded + amount
  }

  spec before = ledger
  spec step = refund_step(ledger)
  spec owed = ledger.waiting + amount
  spec holders = ledger.holders()
  proof sum_is_whole_steps(ledger.holdings, step)
  proof holdings_split_into_themselves(ledger.holdings.sum(), holders, step)

  amounts = ledger.refund(amount)
  prove are_added(amounts, ledger.holdings, before.holdings)

  // The refunds' payout has still to pay just the holdings, and it never passes anyone's share.
  spec row = ledger.refunds else never
  prove row.step == step and row.accounts.size == ledger.holdings.size
  prove row.total - row.received == before.holdings.sum() - (owed - owed % step)

  prove every at, account in row.accounts {
    account.share - account.running_total == ledger.holdings[at]
  }

  proof rest_adds_up(row, ledger.holdings)
  prove ledger.holdings.sum() == before.holdings.sum() - (owed - owed % step)

  // After a full refund the holdings are whole steps, and less than one in all, so they're 0.
  prove if ledger.refunded == ledger.payout.received { ledger.holdings.sum() < step }
  prove every holding in ledger.holdings {
    0 <= holding <= ledger.holdings.sum() and holding % step == 0
  }

  amounts
}

// The recipe rests on this: a split of the holdings' sum, with the holdings as its weights, is
// never refused, and its shares are exactly the holdings.
pub proof fn holdings_split_into_themselves(total: Int, holders: [Recipient], step: Int) {
  require step >= 1, holders.all_distinct(who => who.key), are_holders(holders, step)
  require total == holders.sum(who => who.weight), total <= Int.max_value()
  claim request.is_acceptable(total, holders, step)
  claim if splits.split(total, holders, step) returns split {
    every at, who in holders { split.shares[at].amount == who.weight }
  }

  if splits.split(total, holders, step) returns split { shares_are_the_weights(split) }
}

// Whether each weight is whole steps, and nobody has a limit.
pub spec fn are_holders(holders: [Recipient], step: Int) -> Bool {
  step >= 1 and every who in holders {
    who.weight >= 0 and who.weight % step == 0 and who.floor == 0 and who.cap is none
  }
}

// A rate of 1 adds up to the total, and leaves nothing to round.
proof fn shares_are_the_weights(split: Split) {
  spec holders = splits.recipients_of(split.shares)

  require are_holders(holders, split.step), split.total == holders.sum(who => who.weight)

  claim every share in split.shares { share.amount == share.recipient.weight }

  step = split.step
  last = pinning.last_of(split.rounds)
  even = Division { amount: 1, weight: 1 }
  prove every who in holders { who.weight <= split.total }
  prove every who in holders {
    splits.fair_value(who, even, step) == who.weight and who.weight <= who.highest(step)
  }

  sum_same(
    split.shares,
    share => share.exact.scaled(),
    share => splits.fair_value(share.recipient, last, step),
  )
  if last.amount <= last.weight {
    rates_agree(holders, last, even, split.total, step)
  } else {
    rates_agree(holders, even, last, split.total, step)
  }

  prove every share in split.shares { share.amount == share.recipient.weight } by {
    whole_steps_round_to_themselves(share.exact, share.recipient.weight, share.amount, step)
  }
}

proof fn whole_steps_round_to_themselves(exact: Fraction, value: Int, amount: Int, step: Int) {
  require exact.rounds_to(amount, step), exact.scaled() == value * exact.denominator
  require value % step == 0
  claim amount == value
}

proof fn rest_adds_up(row: Payout, holdings: [Int]) {
  require row.accounts.size == holdings.size, row.received % row.step == 0
  require every at, account in row.accounts {
    account.share - account.running_total == holdings[at]
  }

  claim holdings.sum() == row.total - row.total % row.step - row.received
  claim every holding in holdings { holding >= 0 and holding % row.step == 0 }
}

// Whether `more` is `less` with the amounts added, and none of those is negative.
spec fn are_added(amounts: [Int], less: [Int], more: [Int]) -> Bool {
  less.size == amounts.size
    and more.size == amounts.size
    and every at, amount in amounts { amount >= 0 and more[at] == less[at] + amount }
}

proof fn sums_add(amounts: [Int], less: [Int], more: [Int]) {
  require are_added(amounts, less, more)
  claim more.sum() == less.sum() + amounts.sum()

  last = amounts.size - 1
  if last >= 0 { sums_add(amounts[..last], less[..last], more[..last]) }
}

proof fn steps_add(amounts: [Int], less: [Int], more: [Int], step: Int) {
  require are_added(amounts, less, more), step >= 1
  require every amount in amounts { amount % step == 0 }
  require every holding in less { holding >= 0 and holding % step == 0 }
  claim every holding in more { holding % step == 0 }
}

proof fn sum_is_whole_steps(holdings: [Int], step: Int) {
  require step >= 1, every holding in holdings { holding >= 0 and holding % step == 0 }
  claim holdings.sum() >= 0 and holdings.sum() % step == 0

  if holdings.size > 0 { sum_is_whole_steps(holdings[..holdings.size - 1], step) }
}
