// The terms in which claims say which requests are refused. None of this is compiled.

part of request

// The smallest multiple of the step that isn't below the floor.
pub spec fn Recipient.lowest(self, step: Int) -> Int {
  claim if step >= 1 and @floor >= 0 { result % step == 0 and @floor <= result < @floor + step }

  if step < 1 { @floor } else { (@floor + step - 1) / step * step }
}

// The largest multiple of the step that isn't above the cap. With no weight, it's the lowest.
pub spec fn Recipient.highest(self, step: Int) -> Int {
  claim if step >= 1 and @weight != 0 and @cap is some(cap) and cap >= 0 {
    result % step == 0 and cap - step < result <= cap
  }

  if @weight == 0 { return @lowest(step) }
  cap = @cap else return Int.max_value()
  if step < 1 { cap } else { cap / step * step }
}

pub spec fn Recipient.is_valid(self, step: Int) -> Bool {
  @weight >= 0 and @floor >= 0 and if @cap is some(cap) { @lowest(step) <= cap }
}

pub spec fn is_valid(total: Int, recipients: [Recipient], step: Int) -> Bool {
  total >= 0
    and step >= 1
    and recipients.all_distinct(who => who.key)
    and every who in recipients { who.is_valid(step) }
}

pub spec fn need(recipients: [Recipient], step: Int) -> Int {
  recipients.sum(who => who.lowest(step))
}

pub spec fn room(recipients: [Recipient], step: Int) -> Int {
  recipients.sum(who => who.highest(step))
}

pub spec fn can_be_met(total: Int, recipients: [Recipient], step: Int) -> Bool {
  need(recipients, step) <= total < room(recipients, step) + step
}

pub spec fn is_acceptable(total: Int, recipients: [Recipient], step: Int) -> Bool {
  is_valid(total, recipients, step) and can_be_met(total, recipients, step)
}

// Whether the request really has this problem, with the numbers that it gives.
pub spec fn Problem.is_true_of(self, total: Int, recipients: [Recipient], step: Int) -> Bool {
  match self {
    :negative_total(given) => given == total and total < 0
    :step_below_one(given) => given == step and step < 1
    :repeated_key(key) => recipients.count(who => who.key == key) > 1
    :negative_weight(who) => recipients.has(who) and who.weight < 0
    :negative_floor(who) => recipients.has(who) and who.floor < 0
    :floor_above_cap(who) => recipients.has(who) and who.cap is some(cap) and who.floor > cap
    :no_step_within_limits(who, given) =>
      recipients.has(who) and given == step and who.cap is some(cap) and who.lowest(step) > cap
    :floors_too_high(needed, given_total, given_step) => given_total == total
      and given_step == step
      and needed == need(recipients, step)
      and needed > total
    :caps_too_low(space, given_total, given_step) => given_total == total
      and given_step == step
      and space == room(recipients, step)
      and space + step <= total
    :no_weight(unplaced) => recipients.all(who => who.weight == 0)
      and unplaced == total - room(recipients, step)
      and unplaced >= step
  }
}

// Whether the request has no fault that should be reported ahead of this problem.
pub spec fn Problem.comes_first(self, total: Int, recipients: [Recipient], step: Int) -> Bool {
  match self {
    :negative_total(_) => true
    :step_below_one(_) => total >= 0
    :repeated_key(key) => total >= 0 and step >= 1 and no_earlier_key_repeats(key, recipients)
    :negative_weight(who) => nothing_is_wrong_before(who, total, recipients, step)
    :negative_floor(who) =>
      nothing_is_wrong_before(who, total, recipients, step) and who.weight >= 0
    :floor_above_cap(who) =>
      nothing_is_wrong_before(who, total, recipients, step) and who.weight >= 0 and who.floor >= 0
    :no_step_within_limits(who, _) => nothing_is_wrong_before(who, total, recipients, step)
      and who.weight >= 0
      and 0 <= who.floor <= (who.cap else who.floor)
    :floors_too_high(_, _, _) => is_valid(total, recipients, step)
    :no_weight(_) => is_valid(total, recipients, step) and need(recipients, step) <= total
    :caps_too_low(_, _, _) => is_valid(total, recipients, step)
      and need(recipients, step) <= total
      and recipients.any(who => who.weight > 0)
  }
}

pub spec fn no_earlier_key_repeats(key: Text, recipients: [Recipient]) -> Bool {
  every other in recipients {
    if other.key < key { recipients.count(who => who.key == other.key) <= 1 }
  }
}

// Whether the total, the step, the keys and everyone with an earlier key are all in order.
pub spec fn nothing_is_wrong_before(
  who: Recipient,
  total: Int,
  recipients: [Recipient],
  step: Int,
) -> Bool {
  total >= 0
    and step >= 1
    and recipients.all_distinct(each => each.key)
    and every other in recipients {
      if other.key < who.key { other.is_valid(step) }
    }
}
