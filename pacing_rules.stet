// The terms in which claims say what a payment does. None of this is compiled.

part of pacing

// Whether this is the same payout at the same point, or at a later one.
pub spec fn Progress.follows(self, earlier: Progress) -> Bool {
  @sum_of_shares == earlier.sum_of_shares and @step == earlier.step and @paid >= earlier.paid
}

// A share's due, rounded down to a whole step.
pub spec fn Progress.owed_for(self, share: Int) -> Int {
  claim result % @step == 0 and 0 <= result <= max(share, 0)
  claim if share >= 0 and @sum_of_shares > 0 {
    result * @sum_of_shares <= @paid * share < (result + @step) * @sum_of_shares
  }

  if share <= 0 or @sum_of_shares == 0 { 0 } else { @paid * share / @sum_of_shares / @step * @step }
}

// Whether the running total is whole steps, and less than one step from its due.
pub spec fn Progress.is_near_due(self, running_total: Int, share: Int) -> Bool {
  running_total % @step == 0
    and if share == 0 {
      running_total == 0
    } else {
      (running_total - @step) * @sum_of_shares
        < @paid * share
        < (running_total + @step) * @sum_of_shares
    }
}

// Whether the accounts are right for this progress, and can be kept so by any later payment: no
// payment could owe them more than it brings.
pub spec fn are_on_pace(accounts: [Account], now: Progress) -> Bool {
  accounts.all_distinct(account => account.key)
    and (every account in accounts { account.share % now.step == 0 })
    and (every account in accounts { now.is_near_due(account.running_total, account.share) })
    and accounts.sum(account => account.share) == now.sum_of_shares
    and accounts.sum(account => account.running_total) == now.paid
    and every later: Progress {
      if later.follows(now) { needed_by(accounts, later) <= later.paid }
    }
}

// What the running totals add up to once each is raised to its due, rounded down.
pub spec fn needed_by(accounts: [Account], progress: Progress) -> Int {
  accounts.sum(account => max(account.running_total, progress.owed_for(account.share)))
}

pub spec fn position_of(account: Account, progress: Progress) -> Position {
  Position {
    key: account.key,
    share: account.share,
    had: account.running_total,
    raised: max(account.running_total, progress.owed_for(account.share)),
  }
}

pub spec fn positions_of(accounts: [Account], progress: Progress) -> [Position] {
  accounts.map(account => position_of(account, progress))
}

spec fn Position.is_sound(self, progress: Progress) -> Bool {
  0 <= @had <= @raised <= @share <= progress.sum_of_shares
    and @share % progress.step == 0
    and @raised == max(@had, progress.owed_for(@share))
    and progress.is_near_due(@raised, @share)
}

// Whether the positions are ready for the spare steps to be given out.
pub spec fn are_raised(all: [Position], progress: Progress) -> Bool {
  all.all_distinct(position => position.key)
    and (every position in all { position.is_sound(progress) })
    and all.sum(position => position.share) == progress.sum_of_shares
    and all.sum(position => position.raised) <= progress.paid
}

pub spec fn spare_steps_of(all: [Position], progress: Progress) -> Int {
  (progress.paid - all.sum(position => position.raised)) / progress.step
}

// Whether it's still below its due, once it's been raised.
pub spec fn Position.is_short(self, progress: Progress) -> Bool {
  @raised * progress.sum_of_shares < progress.paid * @share
}

// Whether the two next steps are due at the same point. The sum of the shares cancels out.
pub spec fn Position.is_level_with(self, other: Position, step: Int) -> Bool {
  (@raised + step) * other.share == (other.raised + step) * @share
}

// Whether this one's next step is due sooner, or at the same point and it has the earlier key.
pub spec fn Position.outranks(self, other: Position, step: Int) -> Bool {
  (@raised + step) * other.share < (other.raised + step) * @share
    or (@is_level_with(other, step) and @key < other.key)
}

// Whether it's below its due, and there's a spare step for it after all who outrank it have theirs.
pub spec fn Position.wins_among(self, all: [Position], progress: Progress) -> Bool {
  @is_short(progress) and @place_among(all, progress) < spare_steps_of(all, progress)
}

pub spec fn Position.place_among(self, all: [Position], progress: Progress) -> Int {
  all.count(other => other.is_short(progress) and other.outranks(self, progress.step))
}

pub spec fn Position.waits_among(self, all: [Position], progress: Progress) -> Bool {
  @is_short(progress) and not @wins_among(all, progress)
}

// Its running total after the payment.
pub spec fn Position.total_among(self, all: [Position], progress: Progress) -> Int {
  @raised + if @wins_among(all, progress) { progress.step } else { 0 }
}

// Whether it's below its due, and level with one that's paid early and with one that waits.
pub spec fn Position.is_tied_among(self, all: [Position], progress: Progress) -> Bool {
  @is_short(progress)
    and (any other in all {
      other.wins_among(all, progress) and @is_level_with(other, progress.step)
    })
    and any other in all {
      other.waits_among(all, progress) and @is_level_with(other, progress.step)
    }
}

pub spec fn Position.has_next_step_at(self, due_at: Fraction, progress: Progress) -> Bool {
  due_at.denominator == @share
    and due_at.scaled() == progress.sum_of_shares * (@raised + progress.step)
}

// Whether every part of the installment is what the rules give this position.
internal spec fn Installment.is_for(
  self,
  who: Position,
  all: [Position],
  progress: Progress,
) -> Bool {
  @key == who.key
    and @share == who.share
    and @running_total == who.total_among(all, progress)
    and @amount == @running_total - who.had
    and @due.denominator == (if @share == 0 { 1 } else { progress.sum_of_shares })
    and @due.scaled() == progress.paid * @share
    and @is_tied() == who.is_tied_among(all, progress)
    and match @standing {
      :no_share => @share == 0
      :at_due => @share > 0 and who.raised * progress.sum_of_shares == progress.paid * @share
      :already_ahead => @share > 0 and who.had * progress.sum_of_shares > progress.paid * @share
      :paid_early(due_at) =>
        who.wins_among(all, progress) and who.has_next_step_at(due_at, progress)
      :waiting(due_at) => who.waits_among(all, progress) and who.has_next_step_at(due_at, progress)
    }
}

pub spec fn are_installments_for(
  installments: [Installment],
  accounts: [Account],
  progress: Progress,
) -> Bool {
  all = positions_of(accounts, progress)
  installments.size == accounts.size
    and every at, installment in installments { installment.is_for(all[at], all, progress) }
}

// Whether the new accounts are the old ones with the running totals that the rules give.
pub spec fn are_paid_up(after: [Account], before: [Account], now: Progress) -> Bool {
  all = positions_of(before, now)
  after.size == before.size and every at, account in after {
    account.key == before[at].key
      and account.share == before[at].share
      and account.running_total == all[at].total_among(all, now)
  }
}
