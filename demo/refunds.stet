// Pays a split out and refunds it, by README.md's recipe.

import splits { Payout, Recipient, Split }

// Each method that moves money returns how much goes to each recipient, or comes back from it.
type Ledger { split: Split, payout: Payout, running_totals: List<Int>, refunds: Payout? = none }

fn Ledger.new(split: Split) -> Ledger {
  Ledger { split, payout: split.payout(), running_totals: List.filled(split.shares.size, 0) }
}

fn Ledger.pay(edit self, payment: Int) -> List<Int> {
  answer = @payout.pay(payment)
  @running_totals = answer.installments.map(each => each.running_total)
  @refunds = none
  answer.amounts()
}

fn Ledger.hand_leftover_to(edit self, key: Str) -> List<Int> {
  handover = @split.hand_leftover_to(key)
  List.filled_by(@split.shares.size, at => handover.amounts[at] - @split.shares[at].amount)
}

fn Ledger.refund(edit self, refund: Int) -> List<Int> {
  var refunds = @refunds.take() else @paid_part().payout()
  amounts = refunds.pay(refund).amounts()
  @refunds = refunds
  amounts
}

fn Ledger.paid_part(self) -> Split {
  if @payout.received == @split.total { return @split }

  recipients = List.filled_by(@split.shares.size, at => Recipient {
    ..@split.shares[at].recipient,
    weight: @running_totals[at],
  })

  splits.split(@payout.received, recipients, @split.step)
}

fn main() {
  split = splits.split(
    103,
    [
      Recipient { key: "a", weight: 1 },
      Recipient { key: "b", weight: 1 },
      Recipient { key: "house", weight: 0 },
    ],
    step: 5,
  )

  var ledger = Ledger(split)
  Console.print("Paying 22 gives {ledger.pay(22)}.")
  Console.print("Refunding 7 takes {ledger.refund(7)}.")
}
