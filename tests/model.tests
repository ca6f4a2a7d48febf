// Compares the package with a slow model that's written from the spec, and calls none of its code.
// The model has no rounds: it tries every rate that could be the answer.

import random
import splits { Recipient }
import ./requests { Request }

// An amount for each unit of weight, `amount / per`.
data Rate { amount: Int, per: Int }

// Every amount that the recipient could be given, in ascending order.
fn allowed_amounts(who: Recipient, step: Int, up_to: Int) -> List<Int> {
  var amounts = List<Int>()
  for amount in who.floor..=(who.cap else up_to) {
    if amount % step == 0 { amounts.push(amount) }
  }

  if who.weight == 0 { amounts.truncate(1) }
  amounts
}

// The recipient's exact value at this rate, times `rate.per`.
fn value_at(rate: Rate, weight: Int, allowed: [Int]) -> Int {
  (rate.amount * weight).clamp(allowed[0] * rate.per, allowed[allowed.size - 1] * rate.per)
}

data Expected { amounts: List<Int>, scaled_exact: List<Int>, scale: Int, ties: List<Bool> }

fn expected(total: Int, recipients: [Recipient], step: Int) -> Expected? {
  allowed = recipients.map(who => allowed_amounts(who, step, who.floor + total + step))
  if allowed.any(amounts => amounts.is_empty()) { return none }
  room = allowed.sum(amounts => amounts[amounts.size - 1])
  if room < total - total % step { return none }

  for per in 1..=max(1, recipients.sum(who => who.weight)) {
    for amount in 0..=total {
      rate = Rate { amount, per }
      exact =
        List.filled_by(recipients.size, at => value_at(rate, recipients[at].weight, allowed[at]))
      if exact.sum() == min(total, room) * per {
        amounts = step_by_step(total, recipients, step, exact, per)
        ties = ties_among(amounts, step, exact, per)
        return Expected { amounts, scaled_exact: exact, scale: per, ties }
      }
    }
  }

  none
}

// Hands out one step at a time, to whoever is furthest below their exact value.
fn step_by_step(
  total: Int,
  recipients: [Recipient],
  step: Int,
  exact: [Int],
  scale: Int,
) -> List<Int> {
  var amounts = List.filled(recipients.size, 0)
  for _ in 0..total / step {
    neediest = List
      .filled_by(recipients.size, at => at)
      .find_min_by(at => (amounts[at] * scale - exact[at], recipients[at].key[..]))
    amounts[neediest else panic("there's room for every step")] += step
  }

  amounts
}

// Whether each remainder is among those that won a step, and also among those that didn't.
fn ties_among(amounts: [Int], step: Int, exact: [Int], scale: Int) -> List<Bool> {
  remainders = exact.map(value => value % (step * scale))
  var won = List<Int>(), lost = List<Int>()
  for at, remainder in remainders {
    if amounts[at] * scale > exact[at] { won.push(remainder) } else { lost.push(remainder) }
  }

  remainders.map(remainder => won.has(remainder) and lost.has(remainder))
}

fn agrees_with_model(request: Request) -> Bool {
  answer = expected(request.total, request.recipients, request.step)
  split = request.split() catch _ { return answer is none }
  model = answer else return false

  for at, share in split.shares {
    exact = share.exact
    scaled = exact.denominator * exact.whole + exact.numerator
    if scaled * model.scale != exact.denominator * model.scaled_exact[at] { return false }
    if share.is_tied() != model.ties[at] { return false }
  }

  split.amounts() == model.amounts and split.leftover == request.total - model.amounts.sum()
}

test "every small split between two agrees with the model" {
  for request in requests.small_pairs(step: each(1..4)) { expect agrees_with_model(request) }
}

test "random splits agree with the model" (seed: u64) {
  var rng = random.new(seed)
  for _ in 0..40 { expect agrees_with_model(requests.small(edit rng)) }
}
