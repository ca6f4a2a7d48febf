// What a caller asks for, and the reasons that it can be refused.

part request_rules

import ./keys { quoted }

// Someone or something that gets a share. Keys have to differ, since they settle ties. If its
// weight is 0, its share is only its floor.
pub data Recipient { key: Text, weight: Int, floor: Int = 0, cap: Int? = none }

pub type Problem =
  | negative_total(Int)
  | step_below_one(Int)
  | repeated_key(Text)
  | negative_weight(Recipient)
  | negative_floor(Recipient)
  | floor_above_cap(Recipient)
  | no_step_within_limits(recipient: Recipient, step: Int)
  | floors_too_high(needed: i128, total: Int, step: Int)
  | caps_too_low(room: Int, total: Int, step: Int)
  | no_weight(unplaced: Int)

pub Problem is Shown {
  fn text(self) -> Text {
    match self {
      :negative_total(total) => "the total is {total}, and can't be negative"
      :step_below_one(step) => "the step is {step}, and has to be at least 1"
      :repeated_key(key) => "more than one recipient has the key {quoted(key)}"
      :negative_weight(who) =>
        "the weight of {quoted(who.key)} is {who.weight}, and can't be negative"
      :negative_floor(who) => "the floor of {quoted(who.key)} is {who.floor}, and can't be negative"
      :floor_above_cap(who) => "{quoted(who.key)} has {who.limits_text()}, so no share fits"
      :no_step_within_limits(who, step) =>
        "{quoted(who.key)} has {who.limits_text()}, with no multiple of {step} between them"
      :floors_too_high(needed, total, step) =>
        "the floors need {needed}{in_steps(step)}, but the total is only {total}"
      :caps_too_low(room, total, step) => "the recipients can take only {room} of {total}"
        + "{in_steps(step)}, as each has a cap or no weight"
      :no_weight(unplaced) => "no recipient has any weight, so nobody can take the last {unplaced}"
    }
  }
}

// Words to put after an amount, if the step is worth a mention.
pub fn in_steps(step: Int) -> Text {
  if step == 1 { "" } else { " in steps of {step}" }
}

fn Recipient.limits_text(self) -> Text {
  if @cap is some(cap) { "a floor of {@floor} and a cap of {cap}" } else { "a floor of {@floor}" }
}

// Refuses a request that makes no sense, or has a recipient that no share could satisfy. Of several
// faulty recipients it names the earliest key, so that their order doesn't matter.
pub fn check(total: Int, recipients: [Recipient], step: Int) fails Problem {
  claim succeeds == is_valid(total, recipients, step)
  claim if fails Problem(problem) { problem.is_true_of(total, recipients, step) }
  claim if fails Problem(problem) { problem.comes_first(total, recipients, step) }

  if total < 0 { fail :negative_total(total) }
  if step < 1 { fail :step_below_one(step) }
  if earliest_repeated_key(recipients) is some(key) { fail :repeated_key(key) }

  faulty = recipients.filter(who => who.fault(step) is not none)
  if faulty.min_by(who => who.key[..]) is some(who) and who.fault(step) is some(fault) {
    fail fault
  }
}

fn earliest_repeated_key(recipients: [Recipient]) -> Text? {
  claim (result is none) == recipients.all_distinct(who => who.key)
  claim if result is some(key) { recipients.count(who => who.key == key) > 1 }
  claim if result is some(key) { no_earlier_key_repeats(key, recipients) }

  var seen = Set<Text>(), repeated = List<Text>()
  for at, who in recipients {
    invariant every key: Text {
      seen.has(key) == recipients[..at].any(each => each.key == key)
    }

    invariant repeated.is_empty() == recipients[..at].all_distinct(each => each.key)
    invariant every key: Text {
      repeated.has(key) == (recipients[..at].count(each => each.key == key) > 1)
    }

    if not seen.add(who.key) { repeated.push(who.key) }
  }

  repeated.min()
}

fn Recipient.fault(self, step: Int) -> Problem? {
  require step >= 1
  claim (result is none) == @is_valid(step)

  if @weight < 0 { return :negative_weight(self) }
  if @floor < 0 { return :negative_floor(self) }
  cap = try @cap
  if @floor > cap { return :floor_above_cap(self) }
  if @floor > cap - cap % step { return :no_step_within_limits(self, step) }
  none
}

// Returns how much of the total the exact values add up to, or fails if the limits can't be met.
// That's all of it, unless the caps have no room for its last piece, which is smaller than a step.
pub fn amount_to_divide(total: Int, recipients: [Recipient], step: Int) -> Int fails Problem {
  require total >= 0, step >= 1
  proved require is_valid(total, recipients, step)
  claim never panics
  claim succeeds == can_be_met(total, recipients, step)
  claim if succeeds { result == min(total, room(recipients, step)) }
  claim if fails Problem(problem) { problem.is_true_of(total, recipients, step) }
  claim if fails Problem(problem) { problem.comes_first(total, recipients, step) }

  // With `sum`, a caller's `claim never panics` can't be proved, for want of these bounds
  // (slow/caller.sh).
  var needed = i128(0), space = i128(0)
  for at, who in recipients {
    invariant needed == need(recipients[..at], step) and space == room(recipients[..at], step)
    invariant 0 <= needed <= at * (1 << 64) and 0 <= space <= at * (1 << 64)

    needed += who.least(step)
    space += who.most(step)
  }

  if needed > total { fail :floors_too_high(needed, total, step) }

  amount = Int(min(space, i128(total)))
  if total - amount < step { return amount }
  if recipients.all(who => who.weight == 0) { fail :no_weight(total - amount) }
  fail :caps_too_low(amount, total, step)
}

// The floor, raised to a multiple of the step, which may be too large for an Int.
internal fn Recipient.least(self, step: Int) -> i128 {
  require step >= 1
  claim result == @lowest(step)

  (i128(@floor) + step - 1) / step * step
}

// The most that the recipient can be given: the cap, lowered to a multiple of the step. With no
// cap it's the largest Int, which no share can pass.
internal fn Recipient.most(self, step: Int) -> i128 {
  require step >= 1
  claim result == @highest(step)

  if @weight == 0 { return @least(step) }
  cap = @cap else return Int.max_value()
  cap - cap % step
}
