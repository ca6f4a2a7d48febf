// Laws about `split`, `pay`, `hand_leftover_to` and printing a key that one call can't show. This
// file is only here for its proofs. `split` claims that it succeeds exactly when `is_acceptable` is
// true.

part proofs/order/amounts, proofs/order/derivations, proofs/order/handovers
part proofs/order/installments, proofs/order/refusals, proofs/rates

import ./keys
import ./pacing { Account, Position, Progress }
import ./pinning
import ./request
import ./splits {
  Division, Fraction, HandoverProblem, Installment, Payment, Payout, Problem, Recipient, Share,
  Split,
}

// If any amounts at all would satisfy a well-formed request, it isn't refused.
pub proof fn refuses_only_the_impossible(
  total: Int,
  recipients: [Recipient],
  step: Int,
  amounts: [Int],
) {
  require total <= Int.max_value(), step >= 1, recipients.all_distinct(who => who.key)
  require every who in recipients { who.weight >= 0 and who.floor >= 0 }
  require amounts.size == recipients.size, total - step < amounts.sum() <= total
  require every at, who in recipients { splits.allows(who, amounts[at], step) }
  claim request.is_acceptable(total, recipients, step)

  prove every at, who in recipients {
    who.is_valid(step) and who.lowest(step) <= amounts[at] <= who.highest(step)
  }
}

// A caller who looks a recipient up, by its place or by its key, finds that recipient's own share.
pub proof fn lookups_find_the_share(total: Int, recipients: [Recipient], step: Int, at: Int) {
  require 0 <= at < recipients.size
  claim if splits.split(total, recipients, step) returns split {
    split.share_of(recipients[at].key) is some(share)
      and share.recipient == recipients[at]
      and share.amount == split.amounts()[at]
      and splits.allows(recipients[at], split.amounts()[at], step)
  }
}

// Of two who are told of a tie, the one who lost had the same remainder and really has the later
// key.
pub proof fn ties_go_to_the_earlier_key(split: Split, winner: Share, loser: Share) {
  require split.shares.has(winner), winner.is_tied(), winner.has_extra_step()
  require split.shares.has(loser), loser.is_tied(), not loser.has_extra_step()
  claim winner.exact.remainder(split.step) == loser.exact.remainder(split.step)
  claim winner.recipient.key < loser.recipient.key
}

// Reordering the recipients changes neither the rounds nor any part of a share: its amount, its
// exact value, its basis, its pin or whether it's tied.
pub proof fn order_changes_no_derivation(
  total: Int,
  recipients: [Recipient],
  reordered: [Recipient],
  step: Int,
) {
  require is_permutation(recipients, reordered)
  claim if splits.split(total, recipients, step) returns a
      and splits.split(total, reordered, step) returns b {
    a.leftover == b.leftover and a.rounds == b.rounds and have_the_same_shares(a, b)
  }

  if splits.split(total, recipients, step) returns a
      and splits.split(total, reordered, step) returns b {
    only_one_record_fits(a, b)
  }
}

// Nor the sentence that tells how a recipient's share was reached.
pub proof fn order_changes_no_sentence(
  total: Int,
  recipients: [Recipient],
  reordered: [Recipient],
  step: Int,
  from: Int,
  to: Int,
) {
  require is_permutation(recipients, reordered)
  require 0 <= from < recipients.size, 0 <= to < reordered.size, recipients[from] == reordered[to]
  claim if splits.split(total, recipients, step) returns a
      and splits.split(total, reordered, step) returns b
      and a.derivations() returns before
      and b.derivations() returns after {
    before[from] == after[to]
  }

  order_changes_no_derivation(total, recipients, reordered, step)
  if splits.split(total, recipients, step) returns a
      and splits.split(total, reordered, step) returns b {
    prove a.shares[from] == b.shares[to]
  }
}

// Nor whether the request is refused, or which problem is reported.
pub proof fn order_changes_no_refusal(
  total: Int,
  recipients: [Recipient],
  reordered: [Recipient],
  step: Int,
) {
  require is_permutation(recipients, reordered)
  claim request.is_acceptable(total, recipients, step)
    == request.is_acceptable(total, reordered, step)
  claim if splits.split(total, recipients, step) fails Problem(a)
      and splits.split(total, reordered, step) fails Problem(b) {
    a == b
  }

  if splits.split(total, recipients, step) fails Problem(a)
      and splits.split(total, reordered, step) fails Problem(b) {
    still_comes_first(b, total, reordered, recipients, step)
    only_one_problem_comes_first(a, b, total, recipients, step)
  }
}

// Nor, through any run of payments, anyone's installment, its tie or its sentence. A payment that's
// refused changes nothing, so the run can leave those out.
pub fn order_changes_no_installment(
  total: Int,
  recipients: [Recipient],
  reordered: [Recipient],
  step: Int,
  payments: [Int],
) -> Bool {
  proved require is_permutation(recipients, reordered)
  claim if succeeds { result }

  split = splits.split(total, recipients, step)
  other = splits.split(total, reordered, step)
  var a = split.payout(), b = other.payout()
  proof payouts_start_alike(split, other, a, b)
  for amount in payments {
    // Each payment finds the two alike, and leaves them so.
    invariant are_reorderings(a, b)

    (x, y) = pay_both(edit a, edit b, amount)
    if x.held != y.held or x.to_come != y.to_come { return false }
    for from, mine in x.installments {
      for to, theirs in y.installments {
        if mine.key != theirs.key { continue }
        if mine != theirs or x.derivations()[from] != y.derivations()[to] { return false }
      }
    }
  }

  true
}

// If the leftover can be handed over in one order, it can in any, with the same amount for each
// recipient and the same sentence.
pub proof fn order_changes_no_handover(
  total: Int,
  recipients: [Recipient],
  reordered: [Recipient],
  step: Int,
  key: Str,
  from: Int,
  to: Int,
) {
  require is_permutation(recipients, reordered)
  require 0 <= from < recipients.size, 0 <= to < reordered.size, recipients[from] == reordered[to]
  claim if splits.split(total, recipients, step) returns a
      and splits.split(total, reordered, step) returns b
      and a.hand_leftover_to(key) returns before {
    b.hand_leftover_to(key) returns after
      and before.amounts[from] == after.amounts[to]
      and before.sentence == after.sentence
  }

  order_changes_no_derivation(total, recipients, reordered, step)
  if splits.split(total, recipients, step) returns a
      and splits.split(total, reordered, step) returns b {
    shares_are_among(a, b)
    handovers_agree(a, b, key)
    prove a.shares[from] == b.shares[to]
  }
}

// And if that's refused in one order, it's refused in any, with the same problem.
pub proof fn order_changes_no_handover_refusal(
  total: Int,
  recipients: [Recipient],
  reordered: [Recipient],
  step: Int,
  key: Str,
) {
  require is_permutation(recipients, reordered)
  claim if splits.split(total, recipients, step) returns a
      and splits.split(total, reordered, step) returns b
      and a.hand_leftover_to(key) fails HandoverProblem(before) {
    b.hand_leftover_to(key) fails HandoverProblem(after) and before == after
  }

  order_changes_no_derivation(total, recipients, reordered, step)
  if splits.split(total, recipients, step) returns a
      and splits.split(total, reordered, step) returns b {
    shares_are_among(a, b)
    shares_are_among(b, a)
    handover_refusals_agree(a, b, key)
  }
}

// Every sentence and refusal names a key in one of these two ways.
pub proof fn different_keys_print_differently(a: Str, b: Str) {
  require a != b
  claim keys.printable(a) != keys.printable(b)
  claim keys.quoted(a) != keys.quoted(b)

  if keys.spelling(a) == keys.spelling(b) { keys.only_one_key_fits(a, b) }
}

spec fn have_the_same_shares(a: Split, b: Split) -> Bool {
  every x in a.shares {
    every y in b.shares {
      if x.recipient.key == y.recipient.key { x == y }
    }
  }
}
