// A share is tied when its remainder is that of a share that won a leftover step, and also of one
// that didn't.

import random
import splits { Share, Split }
import ./requests { largest, who }

fn tied_keys(split: Split) -> List<Text> {
  split.shares.filter(share => share.is_tied()).map(share => share.recipient.key)
}

test "everyone is tied in an equal split that doesn't come out even" {
  bill = splits.split(100, [who("cy", 1), who("ann", 1), who("bo", 1)])
  expect bill.amounts() == [33, 34, 33] and tied_keys(bill) == ["cy", "ann", "bo"]
  expect bill.explain() == """
    Splitting 100.
    Round 1 divides 100 by a total weight of 3.
    cy gets 33: round 1 offers 100 × 1/3 = 33 1/3, and its remainder of 1/3 wins no leftover step, in a tie that goes to the earlier key.
    ann gets 34: round 1 offers 100 × 1/3 = 33 1/3, and its remainder of 1/3 wins a leftover step, in a tie that goes to the earlier key.
    bo gets 33: round 1 offers 100 × 1/3 = 33 1/3, and its remainder of 1/3 wins no leftover step, in a tie that goes to the earlier key.
    """
}

test "the earlier key is the first in byte order, for shares and for installments" {
  recipients = [who("9", 1), who("a", 1), who("10", 1), who("B", 1)]
  expect splits.split(1, recipients).amounts() == [0, 0, 1, 0]
  expect splits.split(3, recipients).amounts() == [1, 0, 1, 1]

  var payout = splits.split(4, recipients).payout()
  for key in ["10", "9", "B", "a"] {
    expect payout.pay(1).amounts() == recipients.map(each => Int(each.key == key))
  }
}

test "a larger or a smaller remainder isn't part of the tie" {
  seats = splits.split(2, [who("a", 1), who("b", 2), who("c", 2), who("d", 3)])
  expect seats.amounts() == [0, 1, 0, 1] and tied_keys(seats) == ["b", "c"]
}

test "equal remainders that all win aren't tied" {
  seats = splits.split(2, [who("a", 2), who("b", 2), who("c", 1)])
  expect seats.amounts() == [1, 1, 0] and tied_keys(seats).is_empty()
}

test "equal remainders that all lose aren't tied" {
  coins = splits.split(103, [who("a", 1), who("b", 1)], step: 5)
  expect coins.amounts() == [50, 50] and coins.leftover == 3 and tied_keys(coins).is_empty()
}

test "unequal weights can tie" {
  coins = splits.split(20, [who("a", 1), who("b", 3)], step: 10)
  expect coins.shares.map(share => "{share.exact}") == ["5", "15"]
  expect coins.amounts() == [10, 10] and tied_keys(coins) == ["a", "b"]
  expect coins.derivations()[1]
    == "b gets 10: round 1 offers 20 × 3/4 = 15, and its remainder of 5"
      + " wins no leftover step, in a tie that goes to the earlier key."
}

test "a tie takes the whole remainder, and not just its fraction" {
  coins = splits.split(20, [who("a", 7), who("b", 3)], step: 10)
  expect coins.amounts() == [10, 10] and tied_keys(coins).is_empty()
}

test "a share that's pinned or has no weight isn't tied" {
  capped = splits.split(10, [who("a", 1, cap: 3), who("b", 1), who("c", 1), who("d", 0)])
  expect capped.amounts() == [3, 4, 3, 0] and tied_keys(capped) == ["b", "c"]
  expect capped.derivations() == [
    "a gets 3: round 1 offers 10 × 1/3 = 3 1/3, so it's pinned at its cap of 3.",
    "b gets 4: round 2 offers 7 × 1/2 = 3 1/2, and its remainder of 1/2 wins a leftover step, in a tie that goes to the earlier key.",
    "c gets 3: round 2 offers 7 × 1/2 = 3 1/2, and its remainder of 1/2 wins no leftover step, in a tie that goes to the earlier key.",
    "d gets 0: it has no weight.",
  ]

  floored = splits.split(11, [who("a", 1, floor: 4), who("b", 1), who("c", 1)])
  expect floored.amounts() == [4, 4, 3] and tied_keys(floored) == ["b", "c"]
}

test "remainders that a float couldn't tell apart aren't tied" {
  seat = splits.split(1, [who("a", largest - 1), who("b", largest)])
  expect seat.amounts() == [0, 1] and tied_keys(seat).is_empty()
}

// What's over the last whole step, times the denominator that the split's exact values share.
fn scaled_remainder(share: Share, step: Int) -> i128 {
  share.exact.denominator * (share.exact.whole % step) + share.exact.numerator
}

fn is_tied_by_search(share: Share, split: Split) -> Bool {
  remainder = scaled_remainder(share, split.step)
  equals = split.shares.filter(other => scaled_remainder(other, split.step) == remainder)
  0 < equals.count(other => other.has_extra_step()) < equals.size
}

test "a share is said to be tied exactly when it is, for numbers of every size" (seed: u64) {
  var rng = random.new(seed)
  for _ in 0..40 {
    split = requests.well_formed(edit rng).split() catch _ { continue }
    for share in split.shares { expect share.is_tied() == is_tied_by_search(share, split) }
  }
}

test "the requests that are drawn reach ties in huge splits with steps and pins" {
  var rng = random.new(1), ties = 0
  for _ in 0..5000 {
    split = requests.well_formed(edit rng).split() catch _ { continue }
    if tied_keys(split).is_empty() { continue }
    if split.total > 1 << 62 and split.step > 1 and split.rounds.size > 1 { ties += 1 }
  }

  expect ties >= 20
}
