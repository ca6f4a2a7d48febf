// Compares the package with a slow model that's written from the spec, and calls none of its code.
// The model has no rounds: it tries every rate that could be the answer.

import random
import splits { Recipient, Split }

// An amount for each unit of weight, `amount / per`.
data Rate { amount: Int, per: Int }

// Every amount that the recipient could be given, in ascending order.
fn allowed_amounts(who: Recipient, step: Int, up_to: Int) -> List<Int> {
  var amounts = List<Int>()
  for amount in who.floor..=(who.cap else up_to) {
    if amount % step == 0 { amounts.push(amount) }
  }

  if who.weight == 0 { amounts.truncate(1) }
  amounts
}

// The recipient's exact value at this rate, times `rate.per`.
fn value_at(rate: Rate, weight: Int, allowed: [Int]) -> Int {
  (rate.amount * weight).clamp(allowed[0] * rate.per, allowed[allowed.size - 1] * rate.per)
}

data Expected { amounts: List<Int>, scaled_exact: List<Int>, scale: Int, ties: List<Bool> }

fn expected(total: Int, recipients: [Recipient], step: Int) -> Expected? {
  allowed = recipients.map(who => allowed_amounts(who, step, who.floor + total + step))
  if allowed.any(amounts => amounts.is_empty()) { return none }
  room = allowed.sum(amounts => amounts[amounts.size - 1])
  if room < total - total % step { return none }

  for per in 1..=max(1, recipients.sum(who => who.weight)) {
    for amount in 0..=total {
      rate = Rate { amount, per }
      exact =
        List.filled_by(recipients.size, at => value_at(rate, recipients[at].weight, allowed[at]))
      if exact.sum() == min(total, room) * per {
        amounts = step_by_step(total, recipients, step, exact, per)
        ties = ties_among(amounts, step, exact, per)
        return Expected { amounts, scaled_exact: exact, scale: per, ties }
      }
    }
  }

  none
}

// Hands out one step at a time, to whoever is furthest below their exact value.
fn step_by_step(
  total: Int,
  recipients: [Recipient],
  step: Int,
  exact: [Int],
  scale: Int,
) -> List<Int> {
  var amounts = List.filled(recipients.size, 0)
  for _ in 0..total / step {
    neediest = List
      .filled_by(recipients.size, at => at)
      .find_min_by(at => (amounts[at] * scale - exact[at], recipients[at].key[..]))
    amounts[neediest else panic("there's room for every step")] += step
  }

  amounts
}

// Whether each remainder is among those that won a step, and also among those that didn't.
fn ties_among(amounts: [Int], step: Int, exact: [Int], scale: Int) -> List<Bool> {
  remainders = exact.map(value => value % (step * scale))
  var won = List<Int>(), lost = List<Int>()
  for at, remainder in remainders {
    if amounts[at] * scale > exact[at] { won.push(remainder) } else { lost.push(remainder) }
  }

  remainders.map(remainder => won.has(remainder) and lost.has(remainder))
}

fn attempt(total: Int, recipients: [Recipient], step: Int) -> Split? {
  splits.split(total, recipients, step) catch _ { return none }
}

fn agrees_with_model(total: Int, recipients: [Recipient], step: Int) -> Bool {
  outcome = attempt(total, recipients, step)
  model = expected(total, recipients, step) else return outcome is none
  split = outcome else return false

  for at, share in split.shares {
    exact = share.exact
    scaled = exact.denominator * exact.whole + exact.numerator
    if scaled * model.scale != exact.denominator * model.scaled_exact[at] { return false }
    if share.is_tied() != model.ties[at] { return false }
  }

  split.amounts() == model.amounts and split.leftover == total - model.amounts.sum()
}

// The keys aren't in order, so that a tie that went by position would show.
fn random_recipients(edit rng: random.Rng) -> List<Recipient> {
  var keys: List<Text> = ["a", "B", "ab", "", "é", "10", "9"]
  rng.shuffle(edit keys)
  keys.truncate(rng.below(8))
  keys.map(key => {
    floor = if rng.below(3) == 0 { rng.below(16) } else { 0 }
    cap = if rng.below(2) == 0 { some(floor + rng.below(16)) } else { none }
    Recipient { key, weight: rng.below(6), floor, cap }
  })
}

test "every small split between two agrees with the model" {
  var kinds = List<Recipient>()
  for weight in 0..3 {
    for floor in [0, 1, 4] {
      for cap in [none, some(0), some(3), some(4)] {
        kinds.push(Recipient { key: "b", weight, floor, cap })
      }
    }
  }

  step = each(1..4)
  for first in kinds {
    for second in kinds {
      pair = [first, Recipient { ..second, key: "a" }]
      for total in 0..10 { expect agrees_with_model(total, pair, step) }
    }
  }
}

test "random splits agree with the model" (seed: u64) {
  var rng = random.new(seed)
  for _ in 0..40 {
    expect agrees_with_model(rng.below(70), random_recipients(edit rng), 1 + rng.below(4))
  }
}

// All that a caller can see of a split or its refusal, with the shares in the order of their keys.
fn outcome_by_key(total: Int, recipients: [Recipient], step: Int) -> Text {
  split = splits.split(total, recipients, step) catch problem { return "{problem}" }
  "{split.shares.sorted_by(share => share.recipient.key[..])} {split.leftover} {split.rounds}"
}

test "reordering the recipients changes no share, derivation or refusal" (seed: u64) {
  var rng = random.new(seed)
  for _ in 0..40 {
    total = rng.below(70)
    step = 1 + rng.below(4)
    var recipients = random_recipients(edit rng)
    before = outcome_by_key(total, recipients, step)
    rng.shuffle(edit recipients)
    expect outcome_by_key(total, recipients, step) == before
  }
}

// Works through the rounds as a reader of the derivations would.
fn rounds_replay(split: Split) -> Bool {
  var amount = split.rounds.first()?.amount else 0
  var weight = split.shares.sum(share => i128(share.recipient.weight))
  var pins = 0
  for at, round in split.rounds {
    if round.amount != amount or round.weight != weight { return false }
    for share in split.shares {
      pin = pin_of(share) else continue
      if pin.round != at { continue }
      if not is_broken_offer(share, pin.offered, round) { return false }
      amount -= share.amount
      weight -= share.recipient.weight
      pins += 1
    }

    // Every round pins someone, apart from the last.
    if (weight == round.weight) != (at == split.rounds.size - 1) { return false }
  }

  pins == split.shares.count(share => pin_of(share) is not none)
}

fn pin_of(share: splits.Share) -> splits.Pin? {
  if share.basis is :at_floor(pin) | :at_cap(pin) { pin } else { none }
}

fn is_broken_offer(share: splits.Share, offered: splits.Fraction, round: splits.Division) -> Bool {
  product = i128(round.amount) * share.recipient.weight
  offered.denominator == round.weight
    and offered.denominator * offered.whole + offered.numerator == product
    and (offered.whole < share.amount) == (share.basis is :at_floor(_))
    and (offered.whole != share.amount or offered.numerator > 0)
}

test "each round divides what the earlier pins left, and pins only those it would wrong" (
  seed: u64,
) {
  var rng = random.new(seed)
  for _ in 0..40 {
    split = attempt(rng.below(70), random_recipients(edit rng), 1 + rng.below(4)) else continue
    expect rounds_replay(split)
    expect split.explain().lines().size > split.rounds.size + split.shares.size
  }
}

type Amount = Int where it >= 0
data Terms { weight: Amount, floor: Amount, cap: Amount? }

test "so do the rounds of splits with numbers of any size" (
  total: Amount,
  terms: List<Terms>,
  step: Int,
) {
  recipients = List.filled_by(terms.size, at => Recipient {
    key: "{at}",
    weight: terms[at].weight,
    floor: terms[at].floor,
    cap: terms[at].cap,
  })

  split = attempt(total, recipients, step) else return
  expect rounds_replay(split)
  expect split.derivations().size == recipients.size
}
