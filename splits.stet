// Splits a whole amount among weighted recipients by largest remainders, with floors, caps and a
// step size, and shows how each share was reached. No unit is ever lost to rounding.
//
//     bill = splits.split(100, [
//       splits.Recipient { key: "ann", weight: 1 },
//       splits.Recipient { key: "bo", weight: 2 },
//     ])
//     expect bill.amounts() == [33, 67]

pub module

must not panic
must terminate

part explain, handover, payout, splits_rules, proofs/splits, proofs/explain

import ./fraction
import ./keys
import ./pacing { Account, Progress }
import ./pinning { Entry }
import ./request
import ./rounding { ExactValue }

pub type Recipient = request.Recipient
pub type Problem = request.Problem
pub type Fraction = fraction.Fraction
pub type Division = pinning.Division
pub type Basis = pinning.Basis
pub type Pin = pinning.Pin
pub type Installment = pacing.Installment
pub type Standing = pacing.Standing

// What one recipient gets, and how that was reached. The amount is the exact value, rounded to the
// multiple of the step that's just below or just above it. `tied` is what `is_tied()` answers.
pub data Share {
  recipient: Recipient,
  amount: Int,
  exact: Fraction,
  basis: Basis,
  tied: Bool = false,
}

// The shares are in the order that the recipients were given. Each round divides what those who
// were pinned in earlier rounds left, and the last one sets the exact values of all the others.
//
// The `leftover` is the piece of the total that's smaller than a step, which is in no share. It's
// not one of the "leftover steps" that the sentences tell of. Those are the whole steps that remain
// once the exact values are rounded down, and they all go into shares.
pub type Split {
  pub readonly total: Int,
  pub readonly step: Int,
  pub readonly shares: List<Share>,
  pub readonly leftover: Int,
  pub readonly rounds: List<Division>,
} where step >= 1
  // A key names one share, and every recipient's own numbers make sense.
  claim @shares.all_distinct(share => share.recipient.key)
  claim every share in @shares { share.recipient.is_valid(@step) }
  // No unit is lost or made up.
  claim @shares.sum(share => share.amount) + @leftover == @total
  claim @leftover == @total % @step and 0 <= @leftover < @step
  // Every share is whole steps, and within its floor and cap as they were given.
  claim every share in @shares { allows(share.recipient, share.amount, @step) }
  // The exact values all come from the last round's rate, and only those who'd break a limit at
  // that rate are pinned.
  claim every share in @shares { share.follows(pinning.last_of(@rounds), @step) }
  // They add up to the total, or else to all that there's room for.
  claim @shares.sum(share => share.exact.scaled())
    == min(@total, request.room(recipients_of(@shares), @step)) * pinning.last_of(@rounds).weight
  // The rounds and the pins are a true record of how that rate was found.
  claim pinning.are_rounds_of(
    @rounds,
    participants_of(@shares, @step),
    min(@total, request.room(recipients_of(@shares), @step)),
  )
  // Every share is less than a step from its exact value.
  claim every share in @shares { share.exact.rounds_to(share.amount, @step) }
  // Nobody who's rounded down has a better right to a leftover step than someone who got one.
  claim every winner in @shares {
    every loser in @shares {
      if winner.has_extra_step() and not loser.has_extra_step() {
        not loser.outranks(winner, @step)
      }
    }
  }
  // A share is said to be tied exactly when its remainder both won a step and didn't.
  claim every share in @shares { share.is_tied() == share.is_tied_among(@shares, @step) }

pub Split is Equal

// Splits the total in proportion to the weights, as far as the floors and caps allow. Every share
// is a multiple of the step, so a limit that isn't one counts as the nearest multiple inside it.
pub fn split(total: Int, recipients: [Recipient], step: Int = 1) -> Split fails Problem {
  claim never panics
  claim terminates
  claim succeeds == request.is_acceptable(total, recipients, step)
  claim if fails Problem(problem) { problem.is_true_of(total, recipients, step) }
  claim if fails Problem(problem) { problem.comes_first(total, recipients, step) }
  claim if succeeds {
    result.total == total and result.step == step and recipients_of(result.shares) == recipients
  }

  request.check(total, recipients, step)
  amount = request.amount_to_divide(total, recipients, step)

  var entries = entries_for(recipients, step)
  rounds = pinning.pin_to_limits(edit entries, amount)
  shares = rounded_shares(recipients, entries, pinning.last_of(rounds), total, step)
  Split { total, step, shares, leftover: total % step, rounds }
}

fn entries_for(recipients: [Recipient], step: Int) -> List<Entry> {
  proved require step >= 1 and every who in recipients { who.is_valid(step) }
  proved require request.need(recipients, step) <= Int.max_value()
  claim stand_for(result, recipients, step)
  claim every entry in result { entry.basis is :by_weight | :no_weight }
  claim result.sum(entry => entry.low) == request.need(recipients, step)
  claim result.sum(entry => entry.high) == request.room(recipients, step)

  recipients.map(who => Entry(who.weight, Int(who.least(step)), Int(who.most(step))))
}

fn rounded_shares(
  recipients: [Recipient],
  entries: [Entry],
  last: Division,
  total: Int,
  step: Int,
) -> List<Share> {
  spec amount = min(total, request.room(recipients, step))

  proved require request.is_valid(total, recipients, step)
    and total < request.room(recipients, step) + step
  proved require stand_for(entries, recipients, step)
    and every entry in entries { entry.is_settled(last) }
  proved require entries.sum(entry => entry.value_at(last)) == amount * last.weight

  claim recipients_of(result) == recipients
  claim participants_of(result, step) == pinning.participants_of(entries)
  claim result.sum(share => share.amount) == total - total % step
  claim every share in result { allows(share.recipient, share.amount, step) }
  claim every share in result { share.follows(last, step) }
  claim result.sum(share => share.exact.scaled()) == amount * last.weight
  claim every share in result { share.exact.rounds_to(share.amount, step) }
  claim every winner in result {
    every loser in result {
      if winner.has_extra_step() and not loser.has_extra_step() { not loser.outranks(winner, step) }
    }
  }

  claim every share in result { share.is_tied() == share.is_tied_among(result, step) }

  values = List.filled_by(entries.size, at => ExactValue {
    key: recipients[at].key,
    exact: entries[at].exact(last),
  })

  prove values.sum(value => value.exact.scaled()) == amount * last.weight
  proof room_holds_whole_steps(recipients, total, step)
  proof scaling_keeps_order(total - total % step, amount, last.weight)
  proof scaling_keeps_order(amount, total, last.weight)
  rounded = rounding.round_to_steps(values, total, step)

  shares = List.filled_by(entries.size, at => Share {
    recipient: recipients[at],
    amount: rounded.amounts[at],
    exact: values[at].exact,
    basis: entries[at].basis,
    tied: rounded.tied_remainder == values[at].exact.past_last_step(step),
  })

  prove every share in shares { share.follows(last, step) }
  prove every share in shares { allows(share.recipient, share.amount, step) } by {
    rounding_keeps_limits(share, last, step)
  }

  prove every at, share in shares { share.is_tied() == share.is_tied_among(shares, step) } by {
    shares_tie_as_values_do(shares, values, rounded.amounts, step, at)
  }

  shares
}

// The amounts alone, in the order that the recipients were given.
pub fn Split.amounts(self) -> List<Int> {
  claim result.size == @shares.size and every at, share in @shares { result[at] == share.amount }
  claim result.sum() + @leftover == @total

  @shares.map(share => share.amount)
}

// Finds a share by looking through them all. To visit every one, loop over `shares`.
pub fn Split.share_of(self, key: Str) -> read Share? {
  claim (result is none) == every share in @shares { share.recipient.key != key }
  claim every share in @shares {
    if share.recipient.key == key { result is some(found) and found == share }
  }

  @shares.first_where(share => share.recipient.key == key)
}

// Whether the share was rounded up. Its extra step is what its sentence calls a leftover step.
pub fn Share.has_extra_step(self) -> Bool {
  claim result == (@amount * @exact.denominator > @exact.scaled())

  @amount > @exact.whole
}

// Whether the keys decided if this share got a leftover step: some share with exactly its remainder
// won one, and some didn't. It doesn't look through the other shares.
pub fn Share.is_tied(self) -> Bool { @tied }
