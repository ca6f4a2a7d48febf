// The terms in which claims speak of a split: its shares, its sentences, its handovers and its
// payout. None of this is compiled.

part of splits

pub spec fn recipients_of(shares: [Share]) -> [Recipient] { shares.map(share => share.recipient) }

internal spec fn Share.participant(self, step: Int) -> pinning.Participant {
  pinning.Participant {
    weight: @recipient.weight,
    low: @recipient.lowest(step),
    high: @recipient.highest(step),
    basis: @basis,
  }
}

internal spec fn participants_of(shares: [Share], step: Int) -> [pinning.Participant] {
  shares.map(share => share.participant(step))
}

// Whether the recipient may be given this amount. With no weight, it gets no step beyond its floor.
pub spec fn allows(who: Recipient, amount: Int, step: Int) -> Bool {
  step >= 1
    and amount % step == 0
    and amount >= 0
    and amount >= who.floor
    and (if who.cap is some(cap) { amount <= cap })
    and if who.weight == 0 { amount < who.floor + step }
}

// The recipient's weight times the rate, moved inside its limits. To keep it whole, it's multiplied
// by the rate's weight.
pub spec fn fair_value(who: Recipient, rate: Division, step: Int) -> Int {
  max(
    who.lowest(step) * rate.weight,
    min(rate.amount * who.weight, who.highest(step) * rate.weight),
  )
}

// Whether the share has the exact value and the basis that this rate gives it.
pub spec fn Share.follows(self, rate: Division, step: Int) -> Bool {
  offered = rate.amount * @recipient.weight
  value = @exact.scaled()
  @exact.denominator == rate.weight
    and value == fair_value(@recipient, rate, step)
    and (@basis is :no_weight) == (@recipient.weight == 0)
    and match @basis {
      :by_weight => value == offered
      :at_floor(_) => value > offered
      :at_cap(_) => value < offered
      :no_weight => true
    }
}

// Whether this share has the larger remainder, or an equal one and the earlier key.
pub spec fn Share.outranks(self, other: Share, step: Int) -> Bool {
  mine = @exact.remainder(step)
  theirs = other.exact.remainder(step)
  mine > theirs or (mine == theirs and @recipient.key < other.recipient.key)
}

// Whether this share's remainder is that of one that won a leftover step, and of one that didn't.
pub spec fn Share.is_tied_among(self, shares: [Share], step: Int) -> Bool {
  mine = @exact.remainder(step)
  (any other in shares {
    other.exact.remainder(step) == mine and other.has_extra_step()
  })
    and any other in shares {
      other.exact.remainder(step) == mine and not other.has_extra_step()
    }
}

// Whether the sentence gives the share's key and amount, its remainder if it has one, and a tie
// just if it's in one.
pub spec fn Split.is_told_by(self, share: Share, sentence: Text) -> Bool {
  remainder = share.exact.past_last_step(@step)
  ending = if share.is_tied() { ", in a tie that goes to the earlier key." } else { "." }
  sentence.starts_with("{keys.printable(share.recipient.key)} gets {share.amount}: ")
    and sentence.ends_with(" key.") == share.is_tied()
    and if share.basis is :by_weight {
      if share.has_extra_step() {
        sentence.ends_with(" remainder of {remainder} wins a leftover step{ending}")
      } else if remainder.scaled() > 0 {
        sentence.ends_with(" remainder of {remainder} wins no leftover step{ending}")
      } else {
        sentence.ends_with(" = {share.exact}.")
      }
    }
}

// Whether naming this key really has this problem, with the numbers that it gives.
pub spec fn HandoverProblem.is_true_of(self, split: Split, named: Str) -> Bool {
  match self {
    :unknown_key(key) => key == named and every share in split.shares { share.recipient.key != key }
    :above_cap(key, amount, cap) => key == named and amount > cap and any share in split.shares {
      share.recipient.key == key
        and share.recipient.cap == cap
        and amount == share.amount + split.leftover
    }
  }
}

// Whether it has an account for each of the split's shares, with nothing paid yet.
internal spec fn Payout.is_start_of(self, split: Split) -> Bool {
  @total == split.total
    and @step == split.step
    and @received == 0
    and @accounts.size == split.shares.size
    and every at, share in split.shares {
      @accounts[at].key == share.recipient.key
        and @accounts[at].share == share.amount
        and @accounts[at].running_total == 0
    }
}

internal spec fn Payout.progress(self) -> Progress { progress_at(@received, @total, @step) }
