// What joins the proofs of the request, the pinning and the rounding.

part of splits

spec fn stand_for(entries: [Entry], recipients: [Recipient], step: Int) -> Bool {
  entries.size == recipients.size and every at, who in recipients {
    entries[at].weight == who.weight
      and entries[at].low == who.lowest(step)
      and entries[at].high == who.highest(step)
  }
}

proof fn multiples_are_a_step_apart(a: Int, b: Int, step: Int) {
  require step >= 1, a % step == 0, b % step == 0
  claim if a < b { a + step <= b }
  claim (a + b) % step == 0
}

// The room is a multiple of the step, unless someone with no cap makes it as large as any total.
proof fn room_holds_whole_steps(recipients: [Recipient], total: Int, step: Int) {
  require request.is_valid(total, recipients, step), total <= Int.max_value()
  require total < request.room(recipients, step) + step
  claim total - total % step <= request.room(recipients, step)

  room_is_whole_steps(recipients, step)
}

proof fn room_is_whole_steps(recipients: [Recipient], step: Int) {
  require step >= 1, every who in recipients { who.is_valid(step) }

  spec room = request.room(recipients, step)

  claim room >= 0 and (room % step == 0 or room >= Int.max_value())

  if recipients.last() is some(last) {
    others = recipients[..recipients.size - 1]
    room_is_whole_steps(others, step)
  }
}

// The limits are multiples of the step, so rounding a value that's between them can't pass one.
proof fn rounding_keeps_limits(share: Share, rate: Division, step: Int) {
  require step >= 1, share.recipient.is_valid(step)
  require share.follows(rate, step), share.exact.rounds_to(share.amount, step)
  claim allows(share.recipient, share.amount, step)

  who = share.recipient
  scaling_keeps_order(who.lowest(step), share.amount + step, rate.weight)
  multiples_are_a_step_apart(share.amount, who.lowest(step), step)
  if who.weight == 0 or who.cap is not none {
    scaling_keeps_order(who.lowest(step), who.highest(step), rate.weight)
    scaling_keeps_order(share.amount - step, who.highest(step), rate.weight)
  }
}

// The shares have these exact values and amounts, so they have the same ties.
proof fn shares_tie_as_values_do(
  shares: [Share],
  values: [ExactValue],
  amounts: [Int],
  step: Int,
  at: Int,
) {
  require shares.size == values.size, amounts.size == values.size, 0 <= at < values.size
  require every other, share in shares {
    share.exact == values[other].exact and share.amount == amounts[other]
  }

  claim shares[at].is_tied_among(shares, step) == values[at].is_tied_among(values, amounts, step)
}
