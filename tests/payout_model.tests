// Compares payouts with a slow model that's written from the rules under Installments in README.md,
// and calls none of the package's code. It has no sort: it looks for the soonest step afresh each
// time that it pays one.

import random
import splits { Payment, Recipient, Split }
import ./numbers { mixed_number }
import ./requests

// `early` and `waiting` are the places of those whom the last payment paid early, or left waiting.
data Model {
  keys: List<Text>,
  shares: List<Int>,
  step: Int,
  totals: List<Int>,
  received: Int = 0,
  early: List<Int> = [],
  waiting: List<Int> = [],
}

fn Model.new(split: Split) -> Model {
  Model {
    keys: split.shares.map(share => share.recipient.key),
    shares: split.amounts(),
    step: split.step,
    totals: List.filled(split.shares.size, 0),
  }
}

fn Model.paid(self) -> Int { @received / @step * @step }

// A recipient's due and running total, each times the sum of the shares.
fn Model.scaled_due(self, at: Int) -> i128 { i128(@paid()) * @shares[at] }
fn Model.scaled_total(self, at: Int) -> i128 { i128(@totals[at]) * @shares.sum() }

// When the step fell due that the last payment paid early or left waiting, times the share.
fn Model.scaled_due_at(self, at: Int) -> i128 {
  i128(if @early.has(at) { @totals[at] } else { @totals[at] + @step }) * @shares.sum()
}

// Negative if the first one's step falls due sooner, by the whole parts and then by the fractions.
fn Model.compare(self, a: Int, b: Int) -> i128 {
  wholes = @scaled_due_at(a) / @shares[a] - @scaled_due_at(b) / @shares[b]
  if wholes != 0 { return wholes }
  @scaled_due_at(a) % @shares[a] * @shares[b] - @scaled_due_at(b) % @shares[b] * @shares[a]
}

fn Model.pay(edit self, payment: Int) {
  @received += payment
  @early = []
  @waiting = []
  for at in 0..@shares.size {
    if @shares[at] == 0 { continue }
    @totals[at] = max(@totals[at], Int(@scaled_due(at) / @shares.sum() / @step * @step))
    if @scaled_total(at) < @scaled_due(at) { @waiting.push(at) }
  }

  while @totals.sum() < @paid() {
    var soonest = @waiting[0]
    for at in @waiting {
      order = @compare(at, soonest)
      if order < 0 or (order == 0 and @keys[at] < @keys[soonest]) { soonest = at }
    }

    @waiting.retain(at => at != soonest)
    @early.push(soonest)
    @totals[soonest] += @step
  }
}

fn Model.is_tied(self, at: Int) -> Bool {
  (@early.has(at) or @waiting.has(at))
    and @early.any(other => @compare(at, other) == 0)
    and @waiting.any(other => @compare(at, other) == 0)
}

fn Model.due(self, at: Int) -> Text {
  if @shares[at] == 0 { "0" } else { mixed_number(@scaled_due(at), @shares.sum()) }
}

fn Model.sentence(self, at: Int, amount: Int) -> Text {
  share = @shares[at]
  if share == 0 { return "{@keys[at]} gets 0: it has no share." }

  start = "{@keys[at]} gets {amount}, making {@totals[at]} of {share}: "
    + "it's due {@paid()} × {share}/{@shares.sum()} = {@due(at)}"
  if @scaled_total(at) == @scaled_due(at) { return "{start}." }
  if not @early.has(at) and not @waiting.has(at) { return "{start}, and it's already ahead." }

  fate = if @early.has(at) { "is paid early" } else { "waits" }
  tie = if @is_tied(at) { ", in a tie that goes to the earlier key" } else { "" }
  "{start}, and its next step, due at {mixed_number(@scaled_due_at(at), share)}, {fate}{tie}."
}

fn answers(split: Split, payments: [Int]) -> List<Payment> {
  var payout = split.payout()
  payments.map(payment => payout.pay(payment))
}

fn expect_model_agrees(split: Split, payments: [Int]) {
  var model = Model(split)
  for count, answer in answers(split, payments) {
    before = model.totals
    model.pay(payments[count])
    expect answer.held == model.received - model.paid()
    expect answer.to_come == split.total - model.received
    expect answer.installments.map(each => each.running_total) == model.totals
    expect answer.amounts() == List.filled_by(before.size, at => model.totals[at] - before[at])

    sentences = answer.derivations()
    for at, installment in answer.installments {
      expect "{installment.due}" == model.due(at) and installment.is_tied() == model.is_tied(at)
      expect sentences[at] == model.sentence(at, installment.amount)
    }
  }
}

// What must hold whatever the rule for spare steps is. The payments have to add up to the total.
fn expect_no_harm(split: Split, payments: [Int]) {
  sum_of_shares = split.total - split.leftover
  var received = 0, totals = List.filled(split.shares.size, 0)
  for count, answer in answers(split, payments) {
    received += payments[count]
    for at, amount in answer.amounts() {
      share = split.shares[at].amount
      totals[at] += amount
      expect amount >= 0 and amount % split.step == 0 and totals[at] <= share

      distance = i128(totals[at]) * sum_of_shares - i128(received - answer.held) * share
      expect sum_of_shares == 0 or max(distance, -distance) < i128(split.step) * sum_of_shares
    }

    expect totals.sum() + answer.held == received and 0 <= answer.held < split.step
  }

  expect totals == split.amounts()
}

// Payments that add up to the total. Many are of a step or so, which leaves some already ahead.
fn payments_for(edit rng: random.Rng, split: Split) -> List<Int> {
  var payments = List<Int>(), to_come = split.total
  for _ in 0..rng.below(12) {
    most = if rng.below(3) == 0 { to_come } else { min(to_come / 3, split.step) * 3 }
    payment = if most == 0 { 0 } else { most - rng.below(most) - rng.below(2) }
    payments.push(payment)
    to_come -= payment
  }

  payments + [to_come]
}

test "payouts with numbers of every size agree with the model, and do no harm" (seed: u64) {
  var rng = random.new(seed)
  for _ in 0..20 {
    split = requests.well_formed(edit rng).split() catch _ { continue }
    payments = payments_for(edit rng, split)
    expect_model_agrees(split, payments)
    expect_no_harm(split, payments)
  }
}

test "so does every way to pay 8 among four" {
  b = each(0..=8)
  for d in 0..=8 - b {
    for a in 0..=8 - b - d {
      weights = [("b", b), ("d", d), ("a", a), ("c", 8 - b - d - a)]
      split = splits.split(8, weights.map(((key, weight)) => Recipient { key, weight }))

      // Each bit says whether a new payment begins after that unit.
      for breaks in 0..1 << 7 {
        var payments: List<Int> = [1]
        for bit in 0..7 {
          if (breaks >> bit) % 2 == 1 { payments.push(0) }
          payments[payments.size - 1] += 1
        }

        expect_model_agrees(split, payments)
        expect_no_harm(split, payments)
      }
    }
  }
}

// All that a caller can see, with the installments and the sentences in an order of their own.
fn outcome(answer: Payment) -> Text {
  installments = answer.installments.sorted_by(installment => installment.key[..])
  "{installments} {answer.held} {answer.to_come} {answer.derivations().sorted()}"
}

test "reordering the recipients changes nobody's installment, tie or sentence" (seed: u64) {
  var rng = random.new(seed)
  for _ in 0..20 {
    var request = requests.well_formed(edit rng)
    split = request.split() catch _ { continue }
    rng.shuffle(edit request.recipients)
    reordered = request.split()

    payments = payments_for(edit rng, split)
    expect answers(reordered, payments).map(outcome) == answers(split, payments).map(outcome)
  }
}

test "the payouts that are drawn reach every ending, with huge totals too" {
  var rng = random.new(1), sentences = List<Text>()
  for _ in 0..2000 {
    split = requests.well_formed(edit rng).split() catch _ { continue }
    if split.total < 1 << 62 { continue }
    sentences.append(answers(split, payments_for(edit rng, split)).flat_map(a => a.derivations()))
  }

  for ending in ["no share.", "ahead.", "early.", "waits.", "earlier key."] {
    expect sentences.count(sentence => sentence.ends_with(ending)) >= 20
  }
}
