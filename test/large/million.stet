// What the scripts for a million recipients share. It checks their answers with big integers, which
// can't overflow. Give a new sample a script of its own, so that each stays well under a minute.

import big { Integer }
import splits { Installment, Payment, Recipient, Share, Split }

pub const count = 1_000_000

// Long keys that start alike and aren't in order, which makes ties slow to settle.
pub fn key_for(at: Int) -> Text { "customer-{(at * 7_654_321 % count).zero_pad(16)}" }

pub fn equal_weights() -> List<Recipient> {
  List.filled_by(count, at => Recipient { key: key_for(at), weight: 1 })
}

// Checks that the split is fair and takes few rounds, and then that paying it out keeps pace.
pub fn check_split_and_payout(name: Str, total: Int, recipients: [Recipient], step: Int) {
  start = Clock.monotonic()
  split = splits.split(total, recipients, step)
  Console.print("{name}: {split.rounds.size} rounds in {(Clock.monotonic() - start).ms()} ms")

  check(split.amounts().sum() + split.leftover == total, "the shares add up")
  check(split.shares.all(share => is_fair(share, split)), "each share is fair")
  check(split.derivations().size == recipients.size, "each share has a derivation")

  // A round looks at everyone, so a round for each pin would take quadratic time.
  check(split.rounds.size < 100, "there are few rounds")
  check_payments_keep_pace(split)
}

// The second payment is one step, so it finds many who are already ahead.
fn check_payments_keep_pace(split: Split) {
  first = split.total / 7 * 3
  var payout = split.payout(), totals = List.filled(count, 0), slowest = 0
  for amount in [first, split.step, split.total - first - split.step] {
    start = Clock.monotonic()
    payment = payout.pay(amount)
    slowest = max(slowest, (Clock.monotonic() - start).ms())

    for at, installment in payment.installments { totals[at] += installment.amount }
    check(payment.installments.all(each => each.amount >= 0), "nothing is taken back")
    check(payment.installments.all(each => keeps_pace(each, payment, split)), "each keeps pace")
    check(totals.sum() + payment.held == payout.received, "the installments add up")
  }

  check(totals == split.amounts(), "everyone ends with their share")
  Console.print("  its slowest payment of three took {slowest} ms")
}

// Whether the running total is less than a step from its due.
fn keeps_pace(installment: Installment, payment: Payment, split: Split) -> Bool {
  sum_of_shares = Integer.from_int(split.total - split.leftover)
  due = Integer.from_int(split.total - payment.to_come - payment.held).mul_int(installment.share)
  distance = sum_of_shares.mul_int(installment.running_total).sub(due).abs()
  distance.compare(sum_of_shares.mul_int(split.step)) < 0
}

// Whether the share is within its limits, and within a step of what the last round's rate gives it.
fn is_fair(share: Share, split: Split) -> Bool {
  who = share.recipient
  last = split.rounds.last() else return false
  low = who.floor.round_up(split.step)
  high = who.cap.map(cap => cap / split.step * split.step) else split.total

  per = Integer.from_i128(last.weight)
  var exact = Integer.from_int(last.amount).mul_int(who.weight)
  if exact.compare(per.mul_int(low)) < 0 { exact = per.mul_int(low) }
  if exact.compare(per.mul_int(high)) > 0 { exact = per.mul_int(high) }

  distance = per.mul_int(share.amount).sub(exact).abs()
  low <= share.amount <= high and distance.compare(per.mul_int(split.step)) < 0
}

pub fn check(holds: Bool, rule: Str) {
  if not holds { panic("it isn't true that {rule}") }
}
