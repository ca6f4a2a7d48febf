// The terms in which claims say what the shares are. None of this is compiled.

part of splits

pub spec fn recipients_of(shares: [Share]) -> [Recipient] { shares.map(share => share.recipient) }

internal spec fn Share.participant(self, step: Int) -> pinning.Participant {
  pinning.Participant {
    weight: @recipient.weight,
    low: @recipient.lowest(step),
    high: @recipient.highest(step),
    basis: @basis,
  }
}

internal spec fn participants_of(shares: [Share], step: Int) -> [pinning.Participant] {
  shares.map(share => share.participant(step))
}

// Whether the recipient may be given this amount. With no weight, it gets no step beyond its floor.
pub spec fn allows(who: Recipient, amount: Int, step: Int) -> Bool {
  step >= 1
    and amount % step == 0
    and amount >= 0
    and amount >= who.floor
    and (if who.cap is some(cap) { amount <= cap })
    and if who.weight == 0 { amount < who.floor + step }
}

// The recipient's weight times the rate, moved inside its limits. To keep it whole, it's multiplied
// by the rate's weight.
pub spec fn fair_value(who: Recipient, rate: Division, step: Int) -> Int {
  max(
    who.lowest(step) * rate.weight,
    min(rate.amount * who.weight, who.highest(step) * rate.weight),
  )
}

// Whether the share has the exact value and the basis that this rate gives it.
pub spec fn Share.follows(self, rate: Division, step: Int) -> Bool {
  offered = rate.amount * @recipient.weight
  value = @exact.scaled()
  @exact.denominator == rate.weight
    and value == fair_value(@recipient, rate, step)
    and (@basis is :no_weight) == (@recipient.weight == 0)
    and match @basis {
      :by_weight => value == offered
      :at_floor(_) => value > offered
      :at_cap(_) => value < offered
      :no_weight => true
    }
}

// Whether this share has the larger remainder, or an equal one and the earlier key.
pub spec fn Share.outranks(self, other: Share, step: Int) -> Bool {
  mine = @exact.remainder(step)
  theirs = other.exact.remainder(step)
  mine > theirs or (mine == theirs and @recipient.key < other.recipient.key)
}

// Whether this share's remainder is that of one that won a leftover step, and of one that didn't.
pub spec fn Share.is_tied_among(self, shares: [Share], step: Int) -> Bool {
  mine = @exact.remainder(step)
  (any other in shares {
    other.exact.remainder(step) == mine and other.has_extra_step()
  })
    and any other in shares {
      other.exact.remainder(step) == mine and not other.has_extra_step()
    }
}
