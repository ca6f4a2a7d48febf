// Why the order of the recipients can't change a derivation.
//
// If two splits have pinned the same recipients before a round, it divides the same amount by the
// same weight in both, and so pins the same ones again. They then stop after the same round.

part of proved

proof fn rivals_have_equal_sums(a: Split, b: Split, f: fn(Share) -> Int) {
  require are_rivals(a, b)
  require every x in a.shares {
    every y in b.shares {
      if x.recipient == y.recipient { f(x) == f(y) }
    }
  }

  claim a.shares.sum(f) == b.shares.sum(f)

  recipients = splits.recipients_of(a.shares)
  reordered = splits.recipients_of(b.shares)
  values_are_found(a.shares, f)
  values_are_found(b.shares, f)
  permutation_has_same_items(recipients, reordered)

  // A sum over the recipients is the same in either order.
  permutation_sum(recipients, reordered, who => value_for(b.shares, who, f))
  sum_same(recipients, who => value_for(a.shares, who, f), who => value_for(b.shares, who, f))
}

spec fn agree_before(round: Int, a: Split, b: Split) -> Bool {
  every x in a.shares {
    every y in b.shares {
      if x.recipient == y.recipient {
        x.basis == y.basis or (x.basis.is_free_in(round) and y.basis.is_free_in(round))
      }
    }
  }
}

proof fn only_one_fraction_fits(a: Fraction, b: Fraction) {
  claim if a.denominator == b.denominator and a.scaled() == b.scaled() { a == b }
}

spec fn pins_floors(split: Split, round: Int, rate: Division) -> Bool {
  split.shares.sum(share => share.participant(split.step).lack_in(round, rate)) >= 0
}

// What Split claims of one round, in terms of its shares.
proof fn round_follows_shares(split: Split, round: Int) {
  require 0 <= round < split.rounds.size

  spec rate = split.rounds[round]

  claim rate.amount
    == min(split.total, request.room(splits.recipients_of(split.shares), split.step))
      - split.shares.sum(share => share.participant(split.step).taken_before(round))
  claim rate.weight == split.shares.sum(share => share.participant(split.step).weight_in(round))
  claim every share in split.shares {
    share.participant(split.step).is_treated_rightly(round, rate, pins_floors(split, round, rate))
  }
}

proof fn round_is_the_same(round: Int, a: Split, b: Split) {
  require are_rivals(a, b), agree_before(round, a, b)
  require 0 <= round < min(a.rounds.size, b.rounds.size)
  claim a.rounds[round] == b.rounds[round]
  claim agree_before(round + 1, a, b)

  rate = a.rounds[round]
  round_follows_shares(a, round)
  round_follows_shares(b, round)
  rivals_have_equal_sums(a, b, share => share.participant(a.step).taken_before(round))
  rivals_have_equal_sums(a, b, share => share.participant(a.step).weight_in(round))
  prove b.rounds[round] == rate

  rivals_have_equal_sums(a, b, share => share.participant(a.step).lack_in(round, rate))

  // Both pin the same side.
  prove pins_floors(a, round, rate) == pins_floors(b, round, rate)
  prove every x in a.shares {
    every y in b.shares {
      if x.recipient == y.recipient {
        x.basis == y.basis or (x.basis.is_free_in(round + 1) and y.basis.is_free_in(round + 1))
      }
    }
  } by {
    if x.basis is :at_floor(p) | :at_cap(p) and y.basis is :at_floor(q) | :at_cap(q) {
      only_one_fraction_fits(p.offered, q.offered)
    }
  }
}

proof fn first_rounds_are_the_same(count: Int, a: Split, b: Split) {
  require are_rivals(a, b), 0 <= count <= min(a.rounds.size, b.rounds.size)
  claim agree_before(count, a, b)
  claim every round in 0..count { a.rounds[round] == b.rounds[round] }

  if count > 0 {
    first_rounds_are_the_same(count - 1, a, b)
    round_is_the_same(count - 1, a, b)
  } else {
    splits.pins_name_rounds(a)
    splits.pins_name_rounds(b)
  }
}

proof fn stops_no_sooner(a: Split, b: Split) {
  require are_rivals(a, b)
  claim a.rounds.size >= b.rounds.size

  count = a.rounds.size
  if count < b.rounds.size {
    first_rounds_are_the_same(count, a, b)
    splits.pins_name_rounds(a)
    permutation_has_same_items(splits.recipients_of(a.shares), splits.recipients_of(b.shares))
    prove every y in b.shares {
      any x in a.shares { x.recipient == y.recipient }
    }

    if count == 0 {
      round_follows_shares(b, 0)
      rivals_have_equal_sums(a, b, share => share.participant(a.step).weight_in(0))
      prove a.shares.sum(share => share.participant(a.step).weight_in(0)) == 0
    } else {
      prove pinning.pins_anyone(count - 1, splits.participants_of(b.shares, b.step))
    }
  }
}

spec fn are_alike_but_for_ties(x: Share, y: Share) -> Bool {
  x.recipient == y.recipient and x.amount == y.amount and x.exact == y.exact and x.basis == y.basis
}

spec fn agree_but_for_ties(a: Split, b: Split) -> Bool {
  every x in a.shares {
    every y in b.shares {
      if x.recipient.key == y.recipient.key { are_alike_but_for_ties(x, y) }
    }
  }
}

// The winner and the loser who make a tie in one split are in the other too.
proof fn tie_carries_over(a: Split, b: Split, x: Share, y: Share) {
  require are_rivals(a, b), agree_but_for_ties(a, b)
  require a.shares.has(x), b.shares.has(y), x.exact == y.exact
  claim if x.is_tied() { y.is_tied() }

  permutation_has_same_items(splits.recipients_of(a.shares), splits.recipients_of(b.shares))
  prove every share in a.shares {
    any other in b.shares { are_alike_but_for_ties(share, other) }
  } by {
    prove splits.recipients_of(b.shares).has(share.recipient)
  }

  prove if x.is_tied_among(a.shares, a.step) { y.is_tied_among(b.shares, a.step) }
}

proof fn only_one_record_fits(a: Split, b: Split) {
  require are_rivals(a, b)
  claim a.rounds == b.rounds and have_the_same_shares(a, b)

  stops_no_sooner(a, b)
  stops_no_sooner(b, a)
  first_rounds_are_the_same(a.rounds.size, a, b)

  splits.pins_name_rounds(a)
  only_one_split_fits(a, b)
  prove every x in a.shares {
    every y in b.shares {
      if x.recipient.key == y.recipient.key { are_alike_but_for_ties(x, y) }
    }
  } by {
    prove splits.recipients_of(b.shares).has(x.recipient)
    only_one_fraction_fits(x.exact, y.exact)
  }

  prove every x in a.shares {
    every y in b.shares {
      if x.recipient.key == y.recipient.key { x == y }
    }
  } by {
    tie_carries_over(a, b, x, y)
    tie_carries_over(b, a, y, x)
  }
}
