// Splits a whole amount among weighted recipients by largest remainders, with floors, caps and a
// step size, and shows how each share was reached. No unit is ever lost to rounding.
//
//     bill = splits.split(100, [
//       splits.Recipient { key: "ann", weight: 1 },
//       splits.Recipient { key: "bo", weight: 2 },
//     ])
//     expect bill.amounts() == [33, 67]

pub module

part explain

import ./fraction
import ./pinning { Entry }
import ./request
import ./rounding { Due }

pub type Recipient = request.Recipient
pub type Problem = request.Problem
pub type Fraction = fraction.Fraction
pub type Division = pinning.Division
pub type Basis = pinning.Basis
pub type Pin = pinning.Pin

// What one recipient gets, and how that was reached. The amount is the exact value, rounded to the
// multiple of the step that's just below or just above it.
pub data Share { recipient: Recipient, amount: Int, exact: Fraction, basis: Basis }

// The shares are in the order that the recipients were given. The leftover is the piece of the
// total that's smaller than a step, which nobody gets. Each round divides what those who were
// pinned in earlier rounds left, and the last one sets the exact values of all the others.
pub type Split {
  pub readonly total: Int,
  pub readonly step: Int,
  pub readonly shares: List<Share>,
  pub readonly leftover: Int,
  pub readonly rounds: List<Division>,
} where step >= 1

pub Split is Equal

// Splits the total in proportion to the weights, as far as the floors and caps allow. Every share
// is a multiple of the step, so a limit that isn't one counts as the nearest multiple inside it.
pub fn split(total: Int, recipients: [Recipient], step: Int = 1) -> Split fails Problem {
  request.check(total, recipients, step)
  amount = request.amount_to_divide(total, recipients, step)

  var entries = recipients.map(who => Entry(who.weight, Int(who.least(step)), Int(who.most(step))))
  rounds = pinning.pin_to_limits(edit entries, amount)
  last = pinning.last_of(rounds)
  dues = List.filled_by(entries.size, at => Due {
    key: recipients[at].key,
    exact: entries[at].exact(last),
  })

  amounts = rounding.round_to_steps(dues, total, step)

  shares = List.filled_by(entries.size, at => Share {
    recipient: recipients[at],
    amount: amounts[at],
    exact: dues[at].exact,
    basis: entries[at].basis,
  })

  Split { total, step, shares, leftover: total % step, rounds }
}

// The amounts alone, in the order that the recipients were given.
pub fn Split.amounts(self) -> List<Int> { @shares.map(share => share.amount) }

// Finds a share by looking through them all. To visit every one, loop over `shares`.
pub fn Split.share_of(self, key: Str) -> read Share? {
  @shares.first_where(share => share.recipient.key == key)
}

// Whether the share was rounded up, by getting one of the leftover steps.
pub fn Share.has_extra_step(self) -> Bool { @amount > @exact.whole }
