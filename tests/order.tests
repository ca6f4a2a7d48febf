import random
import splits { Problem }
import ./requests { Request }

// All that a caller can see, with the shares and the lines in an order of their own.
fn outcome(request: Request) -> Text {
  split = request.split() catch problem { return "{problem}" }
  shares = split.shares.sorted_by(share => share.recipient.key[..])
  story = split.explain()
  "{shares} {split.leftover} {split.rounds} {split.derivations().sorted()} {story.lines().sorted()}"
}

fn expect_order_is_ignored(edit rng: random.Rng, request: Request) {
  var reordered = copy request
  rng.shuffle(edit reordered.recipients)
  expect outcome(reordered) == outcome(request)
}

test "reordering changes nothing, whatever the numbers and the faults" (seed: u64) {
  var rng = random.new(seed)
  for _ in 0..40 {
    expect_order_is_ignored(edit rng, requests.damaged(edit rng))
  }
}

test "nor does it change a small split's shares, derivations or refusal" (seed: u64) {
  var rng = random.new(seed)
  for _ in 0..40 { expect_order_is_ignored(edit rng, requests.small(edit rng)) }
}

table kind_of(problem: Problem) -> Int {
  :negative_total(_)           => 0
  :step_below_one(_)           => 1
  :repeated_key(_)             => 2
  :negative_weight(_)          => 3
  :negative_floor(_)           => 4
  :floor_above_cap(_)          => 5
  :no_step_within_limits(_, _) => 6
  :floors_too_high(_, _, _)    => 7
  :caps_too_low(_, _, _)       => 8
  :no_weight(_)                => 9
}

test "the requests that are drawn reach every problem, and huge splits of several rounds" {
  var rng = random.new(1), refusals = List.filled(10, 0), huge_splits = 0
  for _ in 0..2000 {
    split = requests.damaged(edit rng).split() catch problem {
      refusals[kind_of(problem)] += 1
      continue
    }

    if split.total > 1 << 62 and split.rounds.size > 2 { huge_splits += 1 }
  }

  expect refusals.all(count => count >= 20)
  expect huge_splits >= 20
}
