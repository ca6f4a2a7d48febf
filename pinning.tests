// Returns each round as "amount/weight", and then the exact values.
fn divided(total: Int, given: [Entry]) -> Text {
  var entries = copy given
  rounds = pin_to_limits(edit entries, total)
  last = rounds.last() else return "no rounds"
  divisions = rounds.map(round => "{round.amount}/{round.weight}").join(" ")
  "{divisions}: {entries.map(entry => "{entry.exact(last)}").join(", ")}"
}

test "with no limit in the way, there's one round" {
  expect divided(100, [Entry(1, 0, 100), Entry(2, 0, 100)]) == "100/3: 33 1/3, 66 2/3"
}

test "landing on a limit doesn't break it, but passing it by a fraction does" {
  expect divided(100, [Entry(1, 50, 100), Entry(1, 0, 50)]) == "100/2: 50, 50"
  expect divided(101, [Entry(1, 0, 100), Entry(1, 0, 50)]) == "101/2 51/1: 51, 50"
  expect divided(99, [Entry(1, 50, 100), Entry(1, 0, 100)]) == "99/2 49/1: 50, 49"
}

test "what one cap frees can push someone else over theirs" {
  expect divided(90, [Entry(1, 0, 10), Entry(1, 0, 35), Entry(1, 0, 90)])
    == "90/3 80/2 45/1: 10, 35, 45"
}

test "what a cap frees can lift someone off their floor" {
  expect divided(90, [Entry(1, 0, 10), Entry(1, 35, 90), Entry(1, 0, 90)])
    == "90/3 80/2: 10, 40, 40"
}

test "what a floor takes can bring someone back under their cap" {
  expect divided(90, [Entry(1, 50, 90), Entry(1, 0, 25), Entry(1, 0, 90)])
    == "90/3 40/2: 50, 20, 20"
}

test "if floors and caps are broken by as much, both end up pinned" {
  expect divided(90, [Entry(1, 40, 90), Entry(1, 0, 20), Entry(1, 0, 90)])
    == "90/3 50/2 30/1: 40, 20, 30"
}

test "an entry with no weight gets its floor, and takes no part in the rounds" {
  expect divided(10, [Entry(0, 3, 10), Entry(2, 0, 10)]) == "7/2: 3, 7"
  expect divided(3, [Entry(0, 3, 10)]) == "no rounds"
}

test "a pin records its round and what was offered" {
  var entries = [Entry(1, 0, 10), Entry(1, 0, 35), Entry(1, 0, 91)]
  _ = pin_to_limits(edit entries, 91)
  expect entries[0].basis == :at_cap(Pin { round: 0, offered: portion(91, 1, 3) })
  expect entries[1].basis == :at_cap(Pin { round: 1, offered: portion(81, 1, 2) })
  expect entries[2].basis == :by_weight
}
