// Hands leftovers to named recipients, in cases that were worked out by hand.

import splits { Split }
import ./requests { largest, who }

fn refusal(split: Split, key: Str) -> Text? {
  _ = split.hand_leftover_to(key) catch problem { return "{problem}" }
  none
}

test "the named recipient gets the leftover, and the split stays as it was" {
  split = splits.split(103, [who("a", 1), who("b", 1)], step: 5)
  story = split.explain()
  handover = split.hand_leftover_to("b")
  expect handover.amounts == [50, 53]
  expect handover.sentence == "b gets 53: its share of 50, and the leftover of 3."
  expect split.hand_leftover_to("a").amounts == [53, 50]
  expect split.amounts() == [50, 50] and split.leftover == 3 and split.explain() == story

  var payout = split.payout()
  payment = payout.pay(103)
  expect payment.amounts() == [50, 50] and payment.held == 3
}

test "the amounts are in the order that the recipients were given" {
  handover = splits.split(103, [who("b", 1), who("a", 1)], step: 5).hand_leftover_to("b")
  expect handover.amounts == [53, 50]
  expect handover.sentence == "b gets 53: its share of 50, and the leftover of 3."
}

test "the odd pixels go to the main column" {
  split = splits.split(1003, [who("nav", 1, floor: 240), who("main", 3), who("side", 1)], step: 8)
  handover = split.hand_leftover_to("main")
  expect split.amounts() == [240, 568, 192]
  expect handover.amounts == [240, 571, 192]
  expect handover.sentence == "main gets 571: its share of 568, and the leftover of 3."
}

test "a recipient with no weight can collect the leftover" {
  split = splits.split(103, [who("a", 1), who("b", 1), who("house", 0)], step: 5)
  handover = split.hand_leftover_to("house")
  expect handover.amounts == [50, 50, 3]
  expect handover.sentence == "house gets 3: its share of 0, and the leftover of 3."
}

test "with no leftover, the amounts are the shares" {
  handover = splits.split(100, [who("cy", 1), who("ann", 1), who("bo", 1)]).hand_leftover_to("bo")
  expect handover.amounts == [33, 34, 33]
  expect handover.sentence == "bo gets 33: its share of 33, and there's no leftover."
}

test "a key that names no recipient is refused, even with no leftover" {
  split = each(
    splits.split(103, [who("a", 1), who("b", 1)], step: 5),
    splits.split(100, [who("cy", 1), who("ann", 1), who("bo", 1)]),
    splits.split(3, [], step: 5),
  )
  expect split.hand_leftover_to("zed") fails :unknown_key("zed")
  expect refusal(split, "zed") == `no recipient has the key "zed"`
}

test "one recipient can be handed all of the largest Int" {
  handover = splits.split(largest, [who("a", 1)], step: 10).hand_leftover_to("a")
  expect handover.amounts == [largest]
  expect handover.sentence
    == "a gets 9223372036854775807: its share of 9223372036854775800, and the leftover of 7."
}

test "a leftover that would pass the cap is refused, and someone else can still take it" {
  cap = each(50, 51, 52)
  split = splits.split(103, [who("a", 1), who("b", 1, cap: cap)], step: 5)
  expect refusal(split, "b") == "\"b\" would get 53 with the leftover, but has a cap of {cap}"
  expect split.hand_leftover_to("a").amounts == [53, 50]
}

test "a cap holds for a recipient with no weight too" {
  split = splits.split(103, [who("a", 1), who("house", 0, cap: 2)], step: 5)
  expect split.hand_leftover_to("house") fails :above_cap("house", 3, 2)
}

test "the leftover may fill a cap as it was given, though the share was pinned below it" {
  split = splits.split(103, [who("a", 1), who("b", 9, cap: each(53, 54))], step: 5)
  expect split.shares[1].basis is :at_cap(_)
  expect split.hand_leftover_to("b").amounts == [50, 53]
}

test "a recipient at its cap can be named if there's no leftover" {
  split = splits.split(100, [who("a", 1), who("b", 9, cap: 50)], step: 5)
  expect split.hand_leftover_to("b").amounts == [50, 50]
}

test "the leftover can move a step to the recipient who then takes it" {
  split = splits.split(29, [who("a", 7), who("b", 3)], step: 10)
  expect split.amounts() == [20, 0] and split.leftover == 9
  expect split.hand_leftover_to("a").amounts == [29, 0]
}

test "a recipient that won a leftover step gets the leftover as well" {
  split = splits.split(9, [who("a", 1), who("b", 1), who("c", 1)], step: 5)
  expect split.hand_leftover_to("a").amounts == [9, 0, 0]
}
