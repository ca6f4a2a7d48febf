// Compares handovers with a plain model of their rules, for numbers of every size.

import random
import splits { Split }
import ./requests { Request }

// All that a caller can see, with each amount beside its key and in the keys' order.
fn outcome(split: Split, key: Str) -> Text {
  handover = split.hand_leftover_to(key) catch problem { return "{problem}" }
  var lines = List<Text>()
  for at, amount in handover.amounts { lines.push("{split.shares[at].recipient.key}={amount}") }
  "{lines.sorted()} {handover.sentence}"
}

fn model(split: Split, key: Str) -> Text {
  var lines = List<Text>(), sentence = ""
  for share in split.shares {
    var amount = i128(share.amount)
    if share.recipient.key == key {
      amount = split.total - split.shares.filter(other => other != share).sum(other => other.amount)
      if share.recipient.cap is some(cap) and cap < amount {
        return "\"{key}\" would get {amount} with the leftover, but has a cap of {cap}"
      }

      extra = amount - share.amount
      sentence = "{key} gets {amount}: its share of {share.amount}, and "
        + if extra > 0 { "the leftover of {extra}." } else { "there's no leftover." }
    }

    lines.push("{share.recipient.key}={amount}")
  }

  if sentence.is_empty() { return "no recipient has the key \"{key}\"" }
  "{lines.sorted()} {sentence}"
}

// Each recipient's key, and some that are nobody's. "A" and "b" differ from real ones only in case.
fn keys_to_try(request: Request) -> List<Text> {
  request.recipients.map(who => who.key) + ["zed", "A", "b"]
}

test "handovers agree with the model, however the recipients are ordered" (seed: u64) {
  var rng = random.new(seed)
  for _ in 0..20 {
    var request = requests.well_formed(edit rng)
    split = request.split() catch _ { continue }
    rng.shuffle(edit request.recipients)
    reordered = request.split()
    for key in keys_to_try(request) {
      expect outcome(split, key) == model(split, key)
      expect outcome(reordered, key) == outcome(split, key)
    }
  }
}

test "the handovers that are drawn reach every answer, with huge totals too" {
  var rng = random.new(1), outcomes = List<Text>()
  for _ in 0..1000 {
    request = requests.well_formed(edit rng)
    split = request.split() catch _ { continue }
    if split.total < 1 << 62 { continue }
    outcomes.append(keys_to_try(request).map(key => outcome(split, key)))
  }

  for words in ["the leftover of", "no leftover", "no recipient", "has a cap"] {
    expect outcomes.count(text => text.contains(words)) >= 20
  }
}
