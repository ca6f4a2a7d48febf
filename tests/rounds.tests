// Replays a split's rounds from its pins, to see that they're a true record.

import random
import splits { Division, Fraction, Pin, Recipient, Share, Split }
import ./requests

// Works through the rounds as a reader of the derivations would.
fn rounds_replay(split: Split) -> Bool {
  var amount = split.rounds.first()?.amount else 0
  var weight = split.shares.sum(share => i128(share.recipient.weight))
  var pins = 0
  for at, round in split.rounds {
    if round.amount != amount or round.weight != weight { return false }
    for share in split.shares {
      pin = pin_of(share) else continue
      if pin.round != at { continue }
      if not is_broken_offer(share, pin.offered, round) { return false }
      amount -= share.amount
      weight -= share.recipient.weight
      pins += 1
    }

    // Every round pins someone, apart from the last.
    if (weight == round.weight) != (at == split.rounds.size - 1) { return false }
  }

  pins == split.shares.count(share => pin_of(share) is not none)
}

fn pin_of(share: Share) -> Pin? {
  if share.basis is :at_floor(pin) | :at_cap(pin) { pin } else { none }
}

fn is_broken_offer(share: Share, offered: Fraction, round: Division) -> Bool {
  product = i128(round.amount) * share.recipient.weight
  offered.denominator == round.weight
    and offered.denominator * offered.whole + offered.numerator == product
    and (offered.whole < share.amount) == (share.basis is :at_floor(_))
    and (offered.whole != share.amount or offered.numerator > 0)
}

test "each round divides what the earlier pins left, and pins only those it would wrong" (
  seed: u64,
) {
  var rng = random.new(seed)
  for _ in 0..40 {
    split = requests.small(edit rng).split() catch _ { continue }
    expect rounds_replay(split)
    expect split.explain().lines().size > split.rounds.size + split.shares.size
  }
}

type Amount = Int where it >= 0
data Terms { weight: Amount, floor: Amount, cap: Amount? }

test "so do the rounds of splits with numbers of any size" (
  total: Amount,
  terms: List<Terms>,
  step: Int,
) {
  recipients = List.filled_by(terms.size, at => Recipient {
    key: "{at}",
    weight: terms[at].weight,
    floor: terms[at].floor,
    cap: terms[at].cap,
  })

  split = splits.split(total, recipients, step) catch _ { return }
  expect rounds_replay(split)
  expect split.derivations().size == recipients.size
}
