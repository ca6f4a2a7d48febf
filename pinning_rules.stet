// The terms in which claims say what the exact values are, and what each round did. None of this is
// compiled. A division stands for its rate, `amount / weight`, and a value at that rate is
// multiplied by the division's weight, to keep it whole.

part of pinning

// The entry's weight times the rate, moved inside its limits.
pub spec fn Entry.value_at(self, rate: Division) -> Int {
  max(@low * rate.weight, min(rate.amount * @weight, @high * rate.weight))
}

// Whether the entry is pinned at a limit exactly if this rate would break it.
pub spec fn Entry.is_settled(self, rate: Division) -> Bool {
  offered = rate.amount * @weight
  match @basis {
    :by_weight => @low * rate.weight <= offered <= @high * rate.weight and @weight <= rate.weight
    :at_floor(_) => offered < @low * rate.weight
    :at_cap(_) => offered > @high * rate.weight
    :no_weight => true
  }
}

pub spec fn have_same_terms(a: [Entry], b: [Entry]) -> Bool {
  a.size == b.size and every at in 0..a.size {
    a[at].weight == b[at].weight and a[at].low == b[at].low and a[at].high == b[at].high
  }
}

// A recipient as the rounds see it, with its limits in whole steps.
pub spec data Participant { weight: Int, low: Int, high: Int, basis: Basis }

pub spec fn participants_of(entries: [Entry]) -> [Participant] {
  entries.map(entry => Participant {
    weight: entry.weight,
    low: entry.low,
    high: entry.high,
    basis: entry.basis,
  })
}

// Whether these are the rounds that divide the total among them. Each pins someone, apart from the
// last, and there are none only if nobody has any weight.
pub spec fn are_rounds_of(rounds: [Division], all: [Participant], total: Int) -> Bool {
  (every who in all { who.basis.is_set_within(rounds.size) })
    and (every round, rate in rounds { is_round_of(round, rate, all, total) })
    and every round in 0..rounds.size - 1 { pins_anyone(round, all) }
}

// A round divides what earlier pins left among those who are still free. It then pins everyone
// who's below their floor, or else everyone who's above their cap, whichever side is out by more.
pub spec fn is_round_of(round: Int, rate: Division, all: [Participant], total: Int) -> Bool {
  pins_floors = all.sum(who => who.lack_in(round, rate)) >= 0
  rate.amount == total - all.sum(who => who.taken_before(round))
    and rate.weight == all.sum(who => who.weight_in(round))
    and every who in all { who.is_treated_rightly(round, rate, pins_floors) }
}

pub spec fn pins_anyone(round: Int, all: [Participant]) -> Bool {
  any who in all {
    who.basis.is_free_in(round) and not who.basis.is_free_in(round + 1)
  }
}

pub spec fn Basis.is_set_within(self, round_count: Int) -> Bool {
  match self {
    :by_weight => round_count > 0
    :at_floor(pin) | :at_cap(pin) => 0 <= pin.round < round_count - 1
    :no_weight => true
  }
}

// Whether it has weight, and wasn't pinned before this round.
pub spec fn Basis.is_free_in(self, round: Int) -> Bool {
  match self {
    :by_weight => true
    :at_floor(pin) | :at_cap(pin) => round <= pin.round
    :no_weight => false
  }
}

pub spec fn Participant.weight_in(self, round: Int) -> Int {
  if @basis.is_free_in(round) { @weight } else { 0 }
}

pub spec fn Participant.taken_before(self, round: Int) -> Int {
  if @basis.is_free_in(round) { 0 } else if @basis is :at_cap(_) { @high } else { @low }
}

// How far the round's offer is below the floor, times the round's weight. It's negative if the
// offer is above the cap.
pub spec fn Participant.lack_in(self, round: Int, rate: Division) -> Int {
  if not @basis.is_free_in(round) { return 0 }
  offered = rate.amount * @weight
  max(@low * rate.weight, min(offered, @high * rate.weight)) - offered
}

// Whether the round pins it just if it's on the side that's pinned, and records the true offer.
pub spec fn Participant.is_treated_rightly(
  self,
  round: Int,
  rate: Division,
  pins_floors: Bool,
) -> Bool {
  lack = @lack_in(round, rate)
  match @basis {
    :at_floor(pin) if pin.round == round =>
      pins_floors and lack > 0 and rate.offers(@weight, pin.offered)
    :at_cap(pin) if pin.round == round =>
      not pins_floors and lack < 0 and rate.offers(@weight, pin.offered)
    else => if pins_floors { lack <= 0 } else { lack >= 0 }
  }
}

pub spec fn Division.offers(self, weight: Int, offered: Fraction) -> Bool {
  offered.denominator == @weight and offered.scaled() == @amount * weight
}
