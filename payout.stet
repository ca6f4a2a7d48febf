// Pays a split out in installments, one payment at a time.

part of splits

pub type PaymentProblem = negative_payment(Int) | payment_too_large(payment: Int, to_come: Int)

pub PaymentProblem is Shown {
  fn text(self) -> Text {
    match self {
      :negative_payment(payment) => "the payment is {payment}, and can't be negative"
      :payment_too_large(payment, to_come) =>
        "the payment is {payment}, but only {to_come} is still to come"
    }
  }
}

// A split that's being paid out. It has `received` the sum of the payments so far.
pub type Payout {
  pub readonly total: Int,
  pub readonly step: Int,
  pub readonly received: Int,
  internal readonly accounts: List<Account>,
} where step >= 1 and 0 <= received <= total
  // The running totals add up to what's paid, and each is whole steps and within a step of its due.
  claim pacing.are_on_pace(@accounts, progress_at(@received, @total, @step))
  // Those are the split's own steps. The code uses `progress_at` too, so this doesn't go by it.
  claim every account in @accounts { account.running_total % @step == 0 }

pub Payout is Equal

// The answer to one payment. What's `held` is the piece of the payments so far that's smaller than
// a step, and joins the next one. The rest is `paid`, out of the `sum_of_shares`. The installments
// are in the order that the recipients were given.
pub type Payment {
  pub readonly paid: Int,
  pub readonly sum_of_shares: Int,
  pub readonly held: Int,
  pub readonly to_come: Int,
  pub readonly installments: List<Installment>,
}

pub Payment is Equal

// Starts to pay the split out, with nothing paid yet.
pub fn Split.payout(self) -> Payout {
  claim result.is_start_of(self)

  accounts = @shares.map(share => Account {
    key: share.recipient.key,
    share: share.amount,
    running_total: 0,
  })

  proof pacing.starts_on_pace(accounts, progress_at(0, @total, @step))
  Payout { total: @total, step: @step, received: 0, accounts }
}

// Shares out the next payment, so that every running total stays within a step of its due and
// nothing is ever taken back. A payment that's refused changes nothing.
pub fn Payout.pay(edit self, payment: Int) -> Payment fails PaymentProblem {
  spec still_to_come = old @total - old @received

  claim never panics
  claim terminates
  claim succeeds == (0 <= payment <= still_to_come)
  claim if fails { self == old self }
  claim if fails PaymentProblem(problem) {
    if payment < 0 {
      problem == :negative_payment(payment)
    } else {
      problem == :payment_too_large(payment, still_to_come)
    }
  }

  // The answer is the one that the rules give, and the accounts keep its running totals.
  claim if succeeds {
    @total == old @total
      and @step == old @step
      and @received == old @received + payment
      and result.paid == @progress().paid
      and result.sum_of_shares == @progress().sum_of_shares
      and result.held == @received % @step
      and result.to_come == still_to_come - payment
      and pacing.are_installments_for(result.installments, old @accounts, @progress())
      and pacing.are_paid_up(@accounts, old @accounts, @progress())
  }

  // No unit is lost or made up.
  claim if succeeds {
    result.installments.sum(each => each.running_total) + result.held == @received
  }

  // Nobody is handed a part of a step.
  claim if succeeds {
    every each in result.installments {
      each.amount % @step == 0 and each.running_total % @step == 0
    }
  }

  // Nothing is taken back, nobody drifts or passes their share, and in the end everyone has it.
  claim if succeeds {
    every at, each in result.installments {
      each.amount >= 0
        and each.running_total == (old @accounts)[at].running_total + each.amount
        and each.running_total == @accounts[at].running_total
        and each.running_total <= each.share
        and @progress().is_near_due(each.running_total, each.share)
        and if result.to_come == 0 { each.running_total == each.share }
    }
  }

  if payment < 0 { fail :negative_payment(payment) }
  if payment > @total - @received { fail :payment_too_large(payment, @total - @received) }

  received = @received + payment
  progress = progress_at(received, @total, @step)
  spec earlier = @progress()
  spec before = @accounts
  proof pacing.raising_is_covered(before, earlier, progress)
  installments = pacing.installments_for(@accounts, progress)

  @received = received
  for at, installment in installments {
    invariant @accounts.size == before.size and every other, account in @accounts {
      account.key == before[other].key
        and account.share == before[other].share
        and if other < at { account.running_total == installments[other].running_total }
    }

    @accounts[at].running_total = installment.running_total
  }

  proof pacing.stays_on_pace(@accounts, before, earlier, progress)
  Payment {
    paid: progress.paid,
    sum_of_shares: progress.sum_of_shares,
    held: received % @step,
    to_come: @total - received,
    installments,
  }
}

fn progress_at(received: Int, total: Int, step: Int) -> Progress {
  require 0 <= received <= total, step >= 1

  // The claims about dues and ties take their step from here.
  claim result.step == step

  Progress { paid: received - received % step, sum_of_shares: total - total % step, step }
}

// What each recipient gets now, in the order that they were given.
pub fn Payment.amounts(self) -> List<Int> {
  claim result.size == @installments.size
    and every at, each in @installments { result[at] == each.amount }

  @installments.map(installment => installment.amount)
}

// One sentence for each installment, in the same order, on how it was reached.
pub fn Payment.derivations(self) -> List<Text> {
  claim result.size == @installments.size
  claim every at, each in @installments { result[at] == @derivation(each) }

  @installments.map(installment => @derivation(installment))
}

fn Payment.derivation(self, installment: Installment) -> Text {
  gets = "{keys.printable(installment.key)} gets {installment.amount}"
  ending = match installment.standing {
    :no_share => return "{gets}: it has no share."
    :at_due => ""
    :already_ahead => ", and it's already ahead"
    :paid_early(due_at) => ", and its next step, due at {due_at}, is paid early"
    :waiting(due_at) => ", and its next step, due at {due_at}, waits"
  }

  "{gets}, making {installment.running_total} of {installment.share}: "
    + "it's due {@paid} × {installment.share}/{@sum_of_shares} = {installment.due}"
    + "{ending}{tie_text(installment.is_tied())}."
}
