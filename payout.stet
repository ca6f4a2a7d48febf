// Pays a split out in installments, one payment at a time.

part of splits

pub type PaymentProblem = negative_payment(Int) | payment_too_large(payment: Int, to_come: Int)

pub PaymentProblem is Shown {
  fn text(self) -> Text {
    match self {
      :negative_payment(payment) => "the payment is {payment}, and can't be negative"
      :payment_too_large(payment, to_come) =>
        "the payment is {payment}, but only {to_come} is still to come"
    }
  }
}

// A split that's being paid out. It has `received` the sum of the payments so far.
pub type Payout {
  pub readonly total: Int,
  pub readonly step: Int,
  pub readonly received: Int,
  accounts: List<Account>,
} where step >= 1 and 0 <= received <= total

pub Payout is Equal

// The answer to one payment. What's `held` is the piece of the payments so far that's smaller than
// a step, and joins the next one. The rest is `paid`, out of the `sum_of_shares`. The installments
// are in the order that the recipients were given.
pub type Payment {
  pub readonly paid: Int,
  pub readonly sum_of_shares: Int,
  pub readonly held: Int,
  pub readonly to_come: Int,
  pub readonly installments: List<Installment>,
}

pub Payment is Equal

// Starts to pay the split out, with nothing paid yet.
pub fn Split.payout(self) -> Payout {
  accounts = @shares.map(share => Account {
    key: share.recipient.key,
    share: share.amount,
    running_total: 0,
  })

  Payout { total: @total, step: @step, received: 0, accounts }
}

// Shares out the next payment, so that every running total stays within a step of its due and
// nothing is ever taken back. A payment that's refused changes nothing.
pub fn Payout.pay(edit self, payment: Int) -> Payment fails PaymentProblem {
  if payment < 0 { fail :negative_payment(payment) }
  if payment > @total - @received { fail :payment_too_large(payment, @total - @received) }

  received = @received + payment
  held = received % @step
  progress = Progress { paid: received - held, whole: @total - @total % @step, step: @step }
  installments = pacing.installments_for(@accounts, progress)

  @received = received
  for at, installment in installments { @accounts[at].running_total = installment.running_total }
  Payment {
    paid: progress.paid,
    sum_of_shares: progress.whole,
    held,
    to_come: @total - received,
    installments,
  }
}

// What each recipient gets now, in the order that they were given.
pub fn Payment.amounts(self) -> List<Int> { @installments.map(installment => installment.amount) }

// One sentence for each installment, in the same order, on how it was reached.
pub fn Payment.derivations(self) -> List<Text> {
  @installments.map(installment => @derivation(installment))
}

fn Payment.derivation(self, installment: Installment) -> Text {
  gets = "{request.printable(installment.key)} gets {installment.amount}"
  ending = match installment.standing {
    :no_share => return "{gets}: it has no share."
    :at_due => ""
    :already_ahead => ", and it's already ahead"
    :paid_early(due_at) => ", and its next step, due at {due_at}, is paid early"
    :waiting(due_at) => ", and its next step, due at {due_at}, waits"
  }

  "{gets}, making {installment.running_total} of {installment.share}: "
    + "it's due {@paid} × {installment.share}/{@sum_of_shares} = {installment.due}"
    + "{ending}{tie_text(installment.is_tied())}."
}
