// Pays a split out, and takes refunds from its recipients' holdings.

import splits { Payout, Recipient, Split }

pub type LedgerProblem = refund_out_of_range | leftover_not_in_hand

// A payment, a handover or a refund returns how much goes to each recipient, or comes back from it.
pub data Ledger {
  split: Split,
  payout: Payout,
  holdings: List<Int>,  // All that each was given, less all that it has returned.
  refunded: Int = 0,    // All that has gone back to the payer.
  waiting: Int = 0,     // The piece of that which no recipient has returned.
  is_handed_over: Bool = false,
  refunds: Payout? = none,  // The payout of the holdings, which refunds in a row share.
}

pub fn Ledger.new(split: Split) -> Ledger {
  Ledger { split, payout: split.payout(), holdings: List.filled(split.shares.size, 0) }
}

pub fn Ledger.pay(edit self, payment: Int) -> List<Int> {
  amounts = @payout.pay(payment).amounts()
  @give(amounts)
  amounts
}

pub fn Ledger.hand_leftover_to(edit self, key: Str) -> List<Int> {
  handover = @split.hand_leftover_to(key)
  if @split.leftover > 0 {
    if not @has_leftover_in_hand() { fail LedgerProblem.leftover_not_in_hand }
    @is_handed_over = true
  }

  amounts = List.filled_by(@holdings.size, at => handover.amounts[at] - @split.shares[at].amount)
  @give(amounts)
  amounts
}

pub fn Ledger.refund(edit self, amount: Int) -> List<Int> {
  if amount < 0 or amount > @balance() { fail LedgerProblem.refund_out_of_range }

  // Once a leftover is among the holdings, they aren't all whole steps of the split.
  step = if @is_handed_over { 1 } else { @split.step }
  owed = @waiting + amount
  @waiting = owed % step
  @refunded += amount
  @take_back(owed - @waiting, step)
}

// What the payer has paid, and hasn't had back.
fn Ledger.balance(self) -> Int { @payout.received - @refunded }

// If it isn't in hand, whoever took the leftover would hold money that isn't there.
fn Ledger.has_leftover_in_hand(self) -> Bool {
  // It's the last piece of the total to come in.
  if @payout.received != @split.total { return false }

  // A full refund gave it back to the payer.
  if @balance() <= 0 { return false }

  // Whoever took it the first time has it.
  not @is_handed_over
}

fn Ledger.give(edit self, amounts: [Int]) {
  @holdings = List.filled_by(amounts.size, at => @holdings[at] + amounts[at])
  @refunds = none  // That was a payout of the old holdings.
}

// Takes whole steps from the recipients, as the next installment of a split of their holdings.
fn Ledger.take_back(edit self, amount: Int, step: Int) -> List<Int> {
  var row = @refunds.take() else splits.split(@holdings.sum(), @holders(), step).payout()
  amounts = row.pay(amount).amounts()
  @holdings = List.filled_by(amounts.size, at => @holdings[at] - amounts[at])
  @refunds = row
  amounts
}

// With no floors or caps, a split of the holdings' sum gives each of these exactly its holding.
// It's public only so that the recipe's proof can call it, and your copy can keep it private.
pub fn Ledger.holders(self) -> List<Recipient> {
  List.filled_by(@holdings.size, at => Recipient {
    key: @split.shares[at].recipient.key,
    weight: @holdings[at],
  })
}

fn main() {
  split = splits.split(
    103,
    [
      Recipient { key: "a", weight: 1 },
      Recipient { key: "b", weight: 1 },
      Recipient { key: "house", weight: 0 },
    ],
    step: 5,
  )

  var ledger = Ledger(split)
  Console.print("Paying 22 gives {ledger.pay(22)}.")
  Console.print("Refunding 7 takes {ledger.refund(7)}, and {ledger.waiting} waits.")
  Console.print("Paying 81 gives {ledger.pay(81)}.")
  Console.print("Refunding 3 takes {ledger.refund(3)}.")
  Console.print("Handing over the leftover gives {ledger.hand_leftover_to("house")}.")
  Console.print("Refunding 40 takes {ledger.refund(40)}.")
  Console.print("Refunding 53 takes {ledger.refund(53)}, which leaves {ledger.holdings}.")
}
