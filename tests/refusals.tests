import random
import splits { Problem, Recipient }
import ./requests

test "as a request's faults are mended one by one, each is reported in its turn" {
  var ann = Recipient { key: "ann", weight: -1, floor: -1, cap: -2 }
  var bo = Recipient { key: "bo", weight: -1, floor: 50, cap: 50 }

  expect splits.split(-1, [bo, bo, ann, ann], 0) fails :negative_total(-1)
  expect splits.split(40, [bo, bo, ann, ann], 0) fails :step_below_one(0)
  expect splits.split(40, [bo, bo, ann, ann], 5) fails :repeated_key("ann")
  expect splits.split(40, [bo, bo, ann], 5) fails :repeated_key("bo")
  expect splits.split(40, [bo, ann], 5) fails :negative_weight(Recipient { key: "ann", .. })
  ann.weight = 0
  expect splits.split(40, [bo, ann], 5) fails :negative_floor(Recipient { key: "ann", .. })
  ann.floor = 1
  expect splits.split(40, [bo, ann], 5) fails :floor_above_cap(Recipient { key: "ann", .. })
  ann.cap = 4
  expect splits.split(40, [bo, ann], 5) fails :no_step_within_limits(_, 5)
  ann.cap = 5
  expect splits.split(40, [bo, ann], 5) fails :negative_weight(Recipient { key: "bo", .. })
  bo.weight = 0
  expect splits.split(40, [bo, ann], 5) fails :floors_too_high(55, 40, 5)
  bo = Recipient { ..bo, floor: 10, cap: 30 }
  expect splits.split(40, [bo, ann], 5) fails :no_weight(25)
  bo.weight = 1
  expect splits.split(40, [bo, ann], 5) fails :caps_too_low(35, 40, 5)
  bo.cap = 35
  expect splits.split(40, [bo, ann], 5).amounts() == [35, 5]
}

// The numbers that a problem holds, in the order that its message gives them. A step of 1 isn't
// worth a mention.
fn numbers_in(problem: Problem) -> List<i128> {
  match problem {
    :negative_total(number) | :no_weight(number) => [number]
    :step_below_one(step) => [step, 1]
    :repeated_key(_) => []
    :negative_weight(who) => [who.weight]
    :negative_floor(who) => [who.floor]
    :floor_above_cap(who) => [who.floor, who.cap else panic("it has a cap")]
    :no_step_within_limits(who, step) => [who.floor, who.cap else panic("it has a cap"), step]
    :floors_too_high(needed, total, 1) => [needed, total]
    :floors_too_high(needed, total, step) => [needed, step, total]
    :caps_too_low(room, total, 1) => [room, total]
    :caps_too_low(room, total, step) => [room, total, step]
  }
}

// A key is in quotes, so it's never taken for a number.
fn numbers_told(message: Str) -> List<Text> {
  words = message.words().map(word => "{word.trim_suffix(",")}")
  words.filter(word => word.trim_prefix("-").bytes.all(byte => byte.is_digit()))
}

test "a problem's message gives the numbers that it holds, and no others" (seed: u64) {
  var rng = random.new(seed)
  for _ in 0..100 {
    _ = requests.damaged(edit rng).split() catch problem {
      expect numbers_told("{problem}") == numbers_in(problem).map(number => "{number}")
    }
  }
}
