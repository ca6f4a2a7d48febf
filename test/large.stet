// Splits among a million recipients, pays them in installments, hands over a leftover and takes
// refunds, with numbers of every size, and checks the answers with big integers, which can't
// overflow.

import big { Integer }
import random
import splits { Division, Recipient, Split }
import ../demo/refunds { Ledger }

const count = 1_000_000

fn main() {
  var rng = random.new(2)
  run(
    "equal weights",
    10_500_003,
    List.filled_by(count, at => Recipient { key: key_for(at), weight: 1 }),
    1,
  )
  run("mixed limits", count * 1000 + 3, List.filled_by(count, at => with_limits(edit rng, at)), 7)
  run(
    "weights of every size",
    Int.max_value(),
    List.filled_by(count, at => lopsided(edit rng, at)),
    1,
  )
  run("a ladder of caps", Int.max_value(), ladder(), 1)
  run_all_tied()
  pay_equals()
  hand_to_the_last()
  refund_everything()
  print_codes()
}

// Long keys that start alike and aren't in order, which makes ties slow to settle.
fn key_for(at: Int) -> Text { "customer-{(at * 7_654_321 % count).zero_pad(16)}" }

fn with_limits(edit rng: random.Rng, at: Int) -> Recipient {
  floor = rng.below(1000)
  Recipient { key: key_for(at), weight: rng.below(1000), floor, cap: floor + 7 + rng.below(3000) }
}

// The heaviest take nearly everything until they're pinned, so this needs many rounds.
fn lopsided(edit rng: random.Rng, at: Int) -> Recipient {
  weight = Int.max_value() >> rng.below(63)
  cap = if weight == 1 { none } else { some((1 << 42) + rng.below(1 << 42)) }
  Recipient { key: key_for(at), weight, floor: rng.below(1 << 42), cap }
}

// Made to need many rounds. The weights halve, and each cap is what the round before would offer,
// so that a round pins as few as it can. Everyone below the ladder has a weight of 1.
fn ladder() -> List<Recipient> {
  var recipients = List.filled_by(count, at => Recipient { key: key_for(at), weight: 1 })
  for at in 0..62 { recipients[at].weight = 1 << (62 - at) }

  var earlier = Division { amount: 0, weight: 1 }
  var round = Division { amount: Int.max_value(), weight: recipients.sum(who => i128(who.weight)) }
  for edit who in recipients[..62] {
    cap = Int((i128(earlier.amount) * who.weight + earlier.weight - 1) / earlier.weight)
    who.cap = cap
    earlier = round
    round = Division { amount: round.amount - cap, weight: round.weight - who.weight }
  }

  recipients
}

fn run(name: Str, total: Int, recipients: [Recipient], step: Int) {
  start = Clock.monotonic()
  split = splits.split(total, recipients, step)
  Console.print("{name}: {split.rounds.size} rounds in {(Clock.monotonic() - start).ms()} ms")

  check(split.amounts().sum() + split.leftover == total, "the shares add up")
  check(split.shares.all(share => is_fair(share, split)), "each share is fair")
  check(split.derivations().size == recipients.size, "each share has a derivation")

  // A round looks at everyone, so a round for each pin would take quadratic time.
  check(split.rounds.size < 100, "there are few rounds")
  pay_in_parts(split)
}

// The second payment is one step, so it finds many who are already ahead.
fn pay_in_parts(split: Split) {
  first = split.total / 7 * 3
  var payout = split.payout(), totals = List.filled(count, 0), slowest = 0
  for amount in [first, split.step, split.total - first - split.step] {
    start = Clock.monotonic()
    payment = payout.pay(amount)
    slowest = max(slowest, (Clock.monotonic() - start).ms())

    for at, installment in payment.installments { totals[at] += installment.amount }
    check(payment.installments.all(each => each.amount >= 0), "nothing is taken back")
    check(payment.installments.all(each => keeps_pace(each, payment, split)), "each keeps pace")
    check(totals.sum() + payment.held == payout.received, "the installments add up")
  }

  check(totals == split.amounts(), "everyone ends with their share")
  Console.print("  its slowest payment of three took {slowest} ms")
}

// If telling whether a share is tied took a search, this would take quadratic time.
fn run_all_tied() {
  recipients = List.filled_by(count, at => Recipient { key: "k{at.zero_pad(7)}", weight: 1 })
  start = Clock.monotonic()
  split = splits.split(1_000_500_000, recipients)
  story = split.explain()
  Console.print("all tied: split and explained in {(Clock.monotonic() - start).ms()} ms")

  ending = "leftover step, in a tie that goes to the earlier key."
  check(split.shares.all(share => share.is_tied()), "everyone is tied")
  check(story.count(ending) == count, "the explanation tells of every tie")
  for at, sentence in split.derivations() {
    wins = at < count / 2
    check(split.shares[at].amount == if wins { 1001 } else { 1000 }, "the earlier keys win")
    check(sentence.ends_with(" wins {if wins { "a" } else { "no" }} {ending}"), "each is told why")
  }
}

// Recipients of equal weight, who are paid a step each and then the rest.
fn pay_equals() {
  recipients = List.filled_by(count, at => Recipient { key: "k{at.zero_pad(7)}", weight: 1 })
  var payout = splits.split(1_000_500_000, recipients).payout()
  start = Clock.monotonic()
  first = payout.pay(1_000_000)
  sentences = first.derivations()
  Console.print("all equal: paid and explained in {(Clock.monotonic() - start).ms()} ms")

  check(first.amounts() == List.filled(count, 1), "everyone gets 1")
  check(not first.installments.any(each => each.is_tied()), "nobody is tied")
  check(sentences.size == count, "each installment has a derivation")
  for at, installment in payout.pay(999_500_000).installments {
    check(installment.amount == if at < count / 2 { 1000 } else { 999 }, "each gets the rest")
  }
}

// The last recipient takes the longest to find.
fn hand_to_the_last() {
  recipients = List.filled_by(count, at => Recipient { key: key_for(at), weight: 1 })
  split = splits.split(Int.max_value(), recipients, step: 1000)
  last = count - 1
  start = Clock.monotonic()
  handover = split.hand_leftover_to(key_for(last))
  Console.print("leftover: handed over in {(Clock.monotonic() - start).ms()} ms")

  check(handover.amounts.sum() == split.total, "the amounts add up")
  check(handover.amounts[last] == split.shares[last].amount + 807, "the last gets the leftover")
  check(handover.amounts[..last] == split.amounts()[..last], "the others get their shares")
}

// Both refunds start afresh, and the second is in steps of 1.
fn refund_everything() {
  recipients = List.filled_by(count, at => Recipient { key: key_for(at), weight: 1 + at % 7 })
  total = Int.max_value()
  var ledger = Ledger(splits.split(total, recipients, step: 1000))
  _ = ledger.pay(total)
  start = Clock.monotonic()
  first = ledger.refund(total / 3)
  Console.print("refunds: the first took {(Clock.monotonic() - start).ms()} ms")

  check(ledger.holdings.all(holding => holding >= 0), "nobody returns more than they hold")
  _ = ledger.hand_leftover_to(key_for(0))
  check(first.sum() + ledger.refund(total - total / 3).sum() == total, "the refunds add up")
  check(ledger.holdings.all(holding => holding == 0), "everyone ends with nothing")
}

// If telling whether a backslash starts a code took a search, this would take quadratic time.
fn print_codes() {
  split = splits.split(1, [Recipient { key: "\\u\{\n\\".repeat(count), weight: 1 }])
  name = `\u{5c}u{\u{a}\`.repeat(count)
  check(split.derivations()[0].starts_with("{name} gets 1: "), "a long key is written in codes")
}

// Whether the running total is less than a step from its due.
fn keeps_pace(installment: splits.Installment, payment: splits.Payment, split: Split) -> Bool {
  sum_of_shares = Integer.from_int(split.total - split.leftover)
  due = Integer.from_int(split.total - payment.to_come - payment.held).mul_int(installment.share)
  distance = sum_of_shares.mul_int(installment.running_total).sub(due).abs()
  distance.compare(sum_of_shares.mul_int(split.step)) < 0
}

// Whether the share is within its limits, and within a step of what the last round's rate gives it.
fn is_fair(share: splits.Share, split: Split) -> Bool {
  who = share.recipient
  last = split.rounds.last() else return false
  low = who.floor.round_up(split.step)
  high = who.cap.map(cap => cap / split.step * split.step) else split.total

  per = Integer.from_i128(last.weight)
  var exact = Integer.from_int(last.amount).mul_int(who.weight)
  if exact.compare(per.mul_int(low)) < 0 { exact = per.mul_int(low) }
  if exact.compare(per.mul_int(high)) > 0 { exact = per.mul_int(high) }

  distance = per.mul_int(share.amount).sub(exact).abs()
  low <= share.amount <= high and distance.compare(per.mul_int(split.step)) < 0
}

fn check(holds: Bool, rule: Str) {
  if not holds { panic("it isn't true that {rule}") }
}
