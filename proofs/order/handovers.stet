// Why the order of the recipients can't matter to a handover: either order gives the same shares
// and the same leftover, and a handover depends on nothing else.

part of proved

proof fn shares_are_among(a: Split, b: Split) {
  require is_permutation(splits.recipients_of(a.shares), splits.recipients_of(b.shares))
  require have_the_same_shares(a, b)
  claim every share in a.shares { b.shares.has(share) }

  permutation_has_same_items(splits.recipients_of(a.shares), splits.recipients_of(b.shares))
}

proof fn handovers_agree(a: Split, b: Split, key: Str) {
  require a.leftover == b.leftover, every share in a.shares { b.shares.has(share) }
  claim if a.hand_leftover_to(key) returns before {
    b.hand_leftover_to(key) returns after
      and before.sentence == after.sentence
      and every from, x in a.shares {
        every to, y in b.shares {
          if x == y { before.amounts[from] == after.amounts[to] }
        }
      }
  }
}

proof fn handover_refusals_agree(a: Split, b: Split, key: Str) {
  require a.leftover == b.leftover, every share in a.shares { b.shares.has(share) }
  require every share in b.shares { a.shares.has(share) }
  claim if a.hand_leftover_to(key) fails HandoverProblem(before) {
    b.hand_leftover_to(key) fails HandoverProblem(after) and before == after
  }
}
