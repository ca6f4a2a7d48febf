// Splits among a million recipients of equal weight, and pays them. With long keys it also hands
// over a leftover, and with short ones it checks the ties and their sentences.

import splits { Recipient }
import ./large/million { check, check_split_and_payout, count, equal_weights, key_for }

fn main() {
  long_keys = equal_weights()
  check_split_and_payout("equal weights", 10_500_003, long_keys, 1)
  check_last_gets_the_leftover(long_keys)

  short_keys = List.filled_by(count, at => Recipient { key: "k{at.zero_pad(7)}", weight: 1 })
  check_every_tie_is_told(short_keys)
  check_equals_are_paid_alike(short_keys)
}

// The last recipient takes the longest to find.
fn check_last_gets_the_leftover(recipients: [Recipient]) {
  split = splits.split(Int.max_value(), recipients, step: 1000)
  last = count - 1
  start = Clock.monotonic()
  handover = split.hand_leftover_to(key_for(last))
  Console.print("leftover: handed over in {(Clock.monotonic() - start).ms()} ms")

  check(handover.amounts.sum() == split.total, "the amounts add up")
  check(handover.amounts[last] == split.shares[last].amount + 807, "the last gets the leftover")
  check(handover.amounts[..last] == split.amounts()[..last], "the others get their shares")
}

// If telling whether a share is tied took a search, this would take quadratic time.
fn check_every_tie_is_told(recipients: [Recipient]) {
  start = Clock.monotonic()
  split = splits.split(1_000_500_000, recipients)
  story = split.explain()
  Console.print("all tied: split and explained in {(Clock.monotonic() - start).ms()} ms")

  ending = "leftover step, in a tie that goes to the earlier key."
  check(split.shares.all(share => share.is_tied()), "everyone is tied")
  check(story.count(ending) == count, "the explanation tells of every tie")
  for at, sentence in split.derivations() {
    wins = at < count / 2
    check(split.shares[at].amount == if wins { 1001 } else { 1000 }, "the earlier keys win")
    check(sentence.ends_with(" wins {if wins { "a" } else { "no" }} {ending}"), "each is told why")
  }
}

// They're paid a step each, and then the rest.
fn check_equals_are_paid_alike(recipients: [Recipient]) {
  var payout = splits.split(1_000_500_000, recipients).payout()
  start = Clock.monotonic()
  first = payout.pay(1_000_000)
  sentences = first.derivations()
  Console.print("all equal: paid and explained in {(Clock.monotonic() - start).ms()} ms")

  check(first.amounts() == List.filled(count, 1), "everyone gets 1")
  check(not first.installments.any(each => each.is_tied()), "nobody is tied")
  check(sentences.size == count, "each installment has a derivation")
  for at, installment in payout.pay(999_500_000).installments {
    check(installment.amount == if at < count / 2 { 1000 } else { 999 }, "each gets the rest")
  }
}
