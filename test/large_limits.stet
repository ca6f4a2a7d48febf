// Splits among a million recipients with drawn weights, floors and caps, and pays them. The numbers
// are small at first, and then of every size.

import random
import splits { Recipient }
import ./large/million { check_split_and_payout, count, key_for }

fn main() {
  var rng = random.new(2)
  check_split_and_payout(
    "mixed limits",
    count * 1000 + 3,
    List.filled_by(count, at => with_limits(edit rng, at)),
    7,
  )
  check_split_and_payout(
    "weights of every size",
    Int.max_value(),
    List.filled_by(count, at => lopsided(edit rng, at)),
    1,
  )
}

fn with_limits(edit rng: random.Rng, at: Int) -> Recipient {
  floor = rng.below(1000)
  Recipient { key: key_for(at), weight: rng.below(1000), floor, cap: floor + 7 + rng.below(3000) }
}

// The heaviest take nearly everything until they're pinned, so this needs many rounds.
fn lopsided(edit rng: random.Rng, at: Int) -> Recipient {
  weight = Int.max_value() >> rng.below(63)
  cap = if weight == 1 { none } else { some((1 << 42) + rng.below(1 << 42)) }
  Recipient { key: key_for(at), weight, floor: rng.below(1 << 42), cap }
}
