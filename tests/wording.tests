// Compares explain() with a story that's worked out afresh, from just the request, the amounts and
// the round that pinned each share. It uses none of the package's fractions or printing.

import random
import splits { Share, Split }
import ./numbers { mixed_number }
import ./requests

// The last round that a share took part in, which is -1 if it has no weight.
fn last_round(share: Share, split: Split) -> Int {
  if share.basis is :at_floor(pin) | :at_cap(pin) { return pin.round }
  if share.recipient.weight == 0 { -1 } else { split.rounds.size - 1 }
}

// Whether the last round, which divides this amount by this weight, leaves this remainder both to
// someone who's rounded up and to someone who isn't.
fn is_tie(remainder: i128, amount: Int, weight: i128, split: Split) -> Bool {
  var has_won = false, has_lost = false
  for share in split.shares {
    if share.basis is not :by_weight { continue }
    offered = i128(amount) * share.recipient.weight
    rounded_down = offered / weight / split.step * split.step
    if offered - rounded_down * weight != remainder { continue }
    if share.amount > rounded_down { has_won = true } else { has_lost = true }
  }

  has_won and has_lost
}

fn sentence(share: Share, round: Int, amount: Int, weight: i128, split: Split) -> Text {
  step = split.step
  who = share.recipient
  gets = "{who.key} gets {share.amount}: "
  floor =
    "its floor of {who.floor}{if who.floor % step > 0 { ", raised to a whole step" } else { "" }}"
  if who.weight == 0 and who.floor == 0 { return "{gets}it has no weight." }
  if who.weight == 0 { return "{gets}it has no weight, so it stays at {floor}." }

  offered = i128(amount) * who.weight
  offer = "{gets}round {round + 1} offers {amount} × {who.weight}/{weight} = "
    + mixed_number(offered, weight)
  if share.basis is :at_floor(_) { return "{offer}, so it's pinned at {floor}." }
  if share.basis is :at_cap(_) and who.cap is some(cap) {
    lowered = if cap % step > 0 { ", lowered to a whole step" } else { "" }
    return "{offer}, so it's pinned at its cap of {cap}{lowered}."
  }

  rounded_down = offered / weight / step * step
  remainder = offered - rounded_down * weight
  if remainder == 0 { return "{offer}." }
  wins = if share.amount > rounded_down { "a" } else { "no" }
  is_tied = is_tie(remainder, amount, weight, split)
  tie = if is_tied { ", in a tie that goes to the earlier key" } else { "" }
  "{offer}, and its remainder of {mixed_number(remainder, weight)} wins {wins} leftover step{tie}."
}

fn story(split: Split) -> List<Text> {
  step = split.step
  var lines: List<Text> = [
    "Splitting {split.total}{if step > 1 { " in steps of {step}" } else { "" }}.",
  ]

  weightless = split.shares.filter(share => share.recipient.weight == 0)
  weighted = split.shares.filter(share => share.recipient.weight > 0)
  kept = weightless.sum(share => share.amount)
  is_full = weighted.all(share => share.recipient.cap is some(cap) and cap - share.amount < step)
  if not weighted.is_empty() {
    if kept > 0 {
      lines.push("The floors of those with no weight take {kept}.")
    }

    if is_full and split.leftover > 0 {
      are_whole = weighted.all(share => (share.recipient.cap else 0) % step == 0)
      caps = if are_whole { "The caps" } else { "The caps, lowered to whole steps," }
      lines.push("{caps} have no room for the last {split.leftover}.")
    }
  }

  var sentences = split.shares.map(share => sentence(share, -1, 0, 1, split))
  for round in 0..split.rounds.size {
    gone = split.shares.filter(share => last_round(share, split) < round)
    free = split.shares.filter(share => last_round(share, split) >= round)
    amount = split.total
      - gone.sum(share => share.amount)
      - if is_full { split.leftover } else { 0 }
    weight = free.sum(share => i128(share.recipient.weight))
    lines.push("Round {round + 1} divides {amount} by a total weight of {weight}.")
    for at, share in split.shares {
      if last_round(share, split) == round {
        sentences[at] = sentence(share, round, amount, weight, split)
      }
    }
  }

  lines.append(sentences)
  if split.leftover > 0 {
    lines.push("That leaves {split.leftover}, which is less than a step.")
  }

  lines
}

test "every line of the explanation is the one that the numbers call for" (seed: u64) {
  var rng = random.new(seed)
  for _ in 0..40 {
    split = requests.well_formed(edit rng).split() catch _ { continue }
    expect split.explain() == story(split).join("\n")
  }
}

test "and so it is for every small split between two" {
  for request in requests.small_pairs(step: each(1..4)) {
    split = request.split() catch _ { continue }
    expect split.explain() == story(split).join("\n")
  }
}

test "any fraction prints as its value in lowest terms" (number: splits.Fraction) {
  part = mixed_number(number.numerator, number.denominator)
  expect "{number}"
    == if number.whole == 0 {
      part
    } else if number.numerator == 0 {
      "{number.whole}"
    } else {
      "{number.whole} {part}"
    }
}
