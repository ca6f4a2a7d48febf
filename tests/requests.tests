// Builds and draws requests, for the other tests.

import random
import splits { Recipient, Split }

pub const largest = Int.max_value()

pub fn who(key: Str, weight: Int, floor: Int = 0, cap: Int? = none) -> Recipient {
  Recipient { key, weight, floor, cap }
}

pub data Request { total: Int, recipients: List<Recipient>, step: Int }

pub fn Request.split(self) -> Split { splits.split(@total, @recipients, @step) }

// A request that's well formed. Its numbers are near one scale, so that most can be met, and many
// have pins. The weights have a scale of their own, and often repeat, so that remainders tie.
pub fn well_formed(edit rng: random.Rng) -> Request {
  keys = some_of(edit rng, ["a", "B", "ab", "", "é", "10", "9", "a b"])
  scale = any_scale(edit rng)
  weight_scale = any_scale(edit rng)
  step = if rng.below(3) == 0 { 1 } else { 1 + rng.below(scale / 8) }
  recipients = keys.map(key => {
    weight = if rng.below(2) == 0 {
      weight_scale / 3 * rng.below(4)
    } else {
      rng.below(weight_scale)
    }

    floor = if rng.below(3) == 0 { rng.below(scale / 4) } else { 0 }
    cap = if rng.below(2) == 0 { some(floor + step + rng.below(scale / 4)) } else { none }
    Recipient { key, weight, floor, cap }
  })

  Request { total: scale - rng.below(scale / 2), recipients, step }
}

// A request with up to three of its numbers or keys replaced, mostly by ones that are refused.
pub fn damaged(edit rng: random.Rng) -> Request {
  var request = well_formed(edit rng)
  for _ in 0..rng.below(4) {
    number = [Int.min_value(), -1, 0, Int.max_value()][rng.below(4)]
    if request.recipients.is_empty() or rng.below(6) == 0 {
      if rng.below(2) == 0 { request.total = number } else { request.step = number }
      continue
    }

    at = rng.below(request.recipients.size)
    edit who = request.recipients[at]
    match rng.below(5) {
      0 => who.key = ["a", "B"][rng.below(2)]
      1 => who.weight = number
      2 => who.floor = number
      3 => who.cap = number
      else => who.cap = who.floor
    }
  }

  request
}

// A request whose numbers are small enough for a model that tries every answer.
pub fn small(edit rng: random.Rng) -> Request {
  total = rng.below(70)
  recipients = some_of(edit rng, ["a", "B", "ab", "", "é", "10", "9"]).map(key => {
    floor = if rng.below(3) == 0 { rng.below(16) } else { 0 }
    cap = if rng.below(2) == 0 { some(floor + rng.below(16)) } else { none }
    Recipient { key, weight: rng.below(6), floor, cap }
  })

  Request { total, recipients, step: 1 + rng.below(4) }
}

// Every total below 10, between every two recipients with a few small weights and limits.
pub fn small_pairs(step: Int) -> List<Request> {
  var kinds = List<Recipient>()
  for weight in 0..3 {
    for floor in [0, 1, 4] {
      for cap in [none, some(0), some(3), some(4), some(5)] {
        kinds.push(who("b", weight, floor, cap))
      }
    }
  }

  var pairs = List<Request>()
  for first in kinds {
    for second in kinds {
      recipients: List<Recipient> = [first, Recipient { ..second, key: "a" }]
      for total in 0..10 { pairs.push(Request { total, recipients, step }) }
    }
  }

  pairs
}

// They aren't in order, so that a tie that went by position would show.
fn some_of(edit rng: random.Rng, take keys: List<Text>) -> List<Text> {
  rng.shuffle(edit keys)
  keys.truncate(rng.below(keys.size + 1))
  keys
}

// From 15 up to the largest Int.
fn any_scale(edit rng: random.Rng) -> Int {
  Int.max_value() >> [0, rng.below(60), 55 + rng.below(5)][rng.below(3)]
}
