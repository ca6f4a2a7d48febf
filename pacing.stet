// Decides what each recipient gets of a payment, so that everyone keeps pace with what's been paid.

import ./fraction { Fraction, portion }

// How much has been paid of the `whole`, which is the sum of the shares. Both are whole steps.
pub data Progress { paid: Int, whole: Int, step: Int } where 0 <= paid <= whole and step >= 1

// A recipient's share, and how much of it the payments so far have given it.
pub data Account { key: Text, share: Int, running_total: Int } where 0 <= running_total <= share

// How a running total stands to its due after a payment. One that was still below its due has the
// amount paid at which its next step falls due.
pub type Standing = no_share | at_due | already_ahead | paid_early(Fraction) | waiting(Fraction)

// What one recipient gets of one payment. The running total includes this amount.
pub data Installment {
  key: Text,
  share: Int,
  amount: Int,
  running_total: Int,
  due: Fraction,
  standing: Standing,
}

// An account partway through a payment: what it `had`, and that `raised` to the whole steps of its
// due.
data Position { key: Str, share: Int, had: Int, raised: Int }

// Returns an installment for each account, in the same order, that brings them up to this progress.
pub fn installments_for(accounts: [Account], progress: Progress) -> List<Installment> {
  positions = accounts.map(account => account.position(progress))
  last_early = last_paid_early(positions, progress)
  positions.map(position => position.installment(progress, last_early))
}

// The steps that remain go to those whose next steps fall due soonest, and this is the last of
// them. Largest remainders would spend a step on someone who can wait, and have none when it's
// needed.
fn last_paid_early(positions: [Position], progress: Progress) -> Position? {
  spare_steps = (progress.paid - positions.sum(position => position.raised)) / progress.step
  if spare_steps == 0 { return none }

  var queue = positions.filter(position => position.is_below_due(progress))
  queue.sort_with((a, b) => a.comes_before(b, progress.step))
  queue[spare_steps - 1]
}

fn Account.position(self, progress: Progress) -> Position {
  due = progress.due_for(@share).whole
  raised = max(@running_total, due - due % progress.step)
  Position { key: @key, share: @share, had: @running_total, raised }
}

fn Progress.due_for(self, share: Int) -> Fraction {
  if share == 0 { return Fraction { whole: 0, numerator: 0, denominator: 1 } }
  portion(@paid, share, @whole)
}

fn Position.installment(self, progress: Progress, last_early: Position?) -> Installment {
  standing = @standing(progress, last_early)
  running_total = if standing is :paid_early(_) { @raised + progress.step } else { @raised }
  Installment {
    key: @key,
    share: @share,
    amount: running_total - @had,
    running_total,
    due: progress.due_for(@share),
    standing,
  }
}

fn Position.standing(self, progress: Progress, last_early: Position?) -> Standing {
  if @share == 0 { return :no_share }
  if @lead(progress) == 0 { return :at_due }
  if @lead(progress) > 0 { return :already_ahead }

  due_at = portion(progress.whole, @raised + progress.step, @share)
  is_early = last_early is some(last) and not last.comes_before(self, progress.step)
  if is_early { :paid_early(due_at) } else { :waiting(due_at) }
}

fn Position.is_below_due(self, progress: Progress) -> Bool { @lead(progress) < 0 }

// How far the raised total is above its due, times the sum of the shares.
fn Position.lead(self, progress: Progress) -> i128 {
  i128(@raised) * progress.whole - i128(progress.paid) * @share
}

// Whether this one's next step falls due sooner, or at the same point and it has the earlier key.
fn Position.comes_before(self, other: Position, step: Int) -> Bool {
  mine = (i128(@raised) + step) * other.share
  theirs = (i128(other.raised) + step) * @share
  mine < theirs or (mine == theirs and @key < other.key)
}
