// Pays a split out, and takes refunds from what its recipients hold.

import splits { Payout, Recipient, Split }

pub type LedgerProblem = refund_out_of_range | leftover_not_in_hand

// Each method returns how much goes to each recipient, or comes back from it.
pub data Ledger {
  split: Split,
  payout: Payout,
  holdings: List<Int>,  // All that each was given, less all that it has returned.
  refunded: Int = 0,
  waiting: Int = 0,  // The piece of what's refunded that no recipient has returned.
  is_handed_over: Bool = false,
  refunds: Payout? = none,  // Refunds in a row share this.
}

pub fn Ledger.new(split: Split) -> Ledger {
  Ledger { split, payout: split.payout(), holdings: List.filled(split.shares.size, 0) }
}

pub fn Ledger.pay(edit self, payment: Int) -> List<Int> {
  amounts = @payout.pay(payment).amounts()
  @give(amounts)
  amounts
}

pub fn Ledger.hand_leftover_to(edit self, key: Str) -> List<Int> {
  handover = @split.hand_leftover_to(key)
  if @split.leftover > 0 {
    is_in_hand = @payout.received == @split.total and @refundable() > 0 and not @is_handed_over
    if not is_in_hand { fail LedgerProblem.leftover_not_in_hand }
    @is_handed_over = true
  }

  amounts = List.filled_by(@holdings.size, at => handover.amounts[at] - @split.shares[at].amount)
  @give(amounts)
  amounts
}

pub fn Ledger.refund(edit self, refund: Int) -> List<Int> {
  if refund < 0 or refund > @refundable() { fail LedgerProblem.refund_out_of_range }

  step = if @is_handed_over { 1 } else { @split.step }
  var refunds = @refunds.take() else splits.split(@holdings.sum(), @holders(), step).payout()
  owed = @waiting + refund
  @waiting = owed % step
  amounts = refunds.pay(owed - @waiting).amounts()
  @holdings = List.filled_by(amounts.size, at => @holdings[at] - amounts[at])
  @refunded += refund
  @refunds = refunds
  amounts
}

fn Ledger.refundable(self) -> Int { @payout.received - @refunded }

fn Ledger.give(edit self, amounts: [Int]) {
  @holdings = List.filled_by(amounts.size, at => @holdings[at] + amounts[at])
  @refunds = none
}

// With no floors or caps, a split of what's held gives each of these exactly what it holds.
pub fn Ledger.holders(self) -> List<Recipient> {
  List.filled_by(@holdings.size, at => Recipient {
    key: @split.shares[at].recipient.key,
    weight: @holdings[at],
  })
}

fn main() {
  split = splits.split(
    103,
    [
      Recipient { key: "a", weight: 1 },
      Recipient { key: "b", weight: 1 },
      Recipient { key: "house", weight: 0 },
    ],
    step: 5,
  )

  var ledger = Ledger(split)
  Console.print("Paying 22 gives {ledger.pay(22)}.")
  Console.print("Refunding 7 takes {ledger.refund(7)}, and {ledger.waiting} waits.")
  Console.print("Paying 81 gives {ledger.pay(81)}.")
  Console.print("Refunding 3 takes {ledger.refund(3)}.")
  Console.print("Handing over the leftover gives {ledger.hand_leftover_to("house")}.")
  Console.print("Refunding 40 takes {ledger.refund(40)}.")
  Console.print("Refunding 53 takes {ledger.refund(53)}, which leaves {ledger.holdings}.")
}
