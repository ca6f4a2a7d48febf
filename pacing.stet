// Decides what each recipient gets of a payment, so that everyone keeps pace with what's been paid.

part pacing_rules, proofs/pacing

import ./fraction { Fraction, portion }

// How much has been paid of the sum of the shares. Both are whole steps.
pub data Progress { paid: Int, sum_of_shares: Int, step: Int }
  where 0 <= paid <= sum_of_shares and step >= 1 and paid % step == 0 and sum_of_shares % step == 0

// A recipient's share, and how much of it the payments so far have given it.
pub data Account { key: Text, share: Int, running_total: Int } where 0 <= running_total <= share

// How a running total stands to its due after a payment. One that was still below its due has the
// amount paid at which its next step falls due.
pub type Standing = no_share | at_due | already_ahead | paid_early(Fraction) | waiting(Fraction)

// What one recipient gets of one payment. The running total includes this amount, and `tied` is
// what `is_tied()` answers.
pub data Installment {
  key: Text,
  share: Int,
  amount: Int,
  running_total: Int,
  due: Fraction,
  standing: Standing,
  tied: Bool,
} where 0 <= amount <= running_total <= share

// An account partway through a payment: what it `had`, and that `raised` to the whole steps of its
// due.
pub data Position { key: Str, share: Int, had: Int, raised: Int } where 0 <= had <= raised <= share

// Where the spare steps ran out, among those who are below their due. It's a tie if the first who
// waits has its next step due at the same point as the last who's paid early.
data Cut { last_early: Position, is_tie: Bool }

// Returns an installment for each account, in the same order, that brings them up to this progress.
pub fn installments_for(accounts: [Account], progress: Progress) -> List<Installment> {
  proved require are_raised(positions_of(accounts, progress), progress)
  claim never panics
  claim are_installments_for(result, accounts, progress)
  claim result.sum(installment => installment.running_total) == progress.paid

  prove every account in accounts { position_of(account, progress).is_sound(progress) }
  positions = accounts.map(account => account.position(progress))
  prove positions == positions_of(accounts, progress)
  cut = find_cut(positions, progress)
  installments = positions.map(position => position.installment(progress, cut))

  // Without this step, a caller's `claim never panics` isn't proved, though the package's own is
  // (slow/caller.sh).
  proof sums_match(
    installments,
    positions,
    each => each.running_total,
    who => who.total_among(positions, progress),
  )
  installments
}

// Whether the keys decided if this recipient's next step was paid early: of the steps that are due
// at exactly that point, this payment paid one early and left one waiting.
pub fn Installment.is_tied(self) -> Bool { @tied }

// The spare steps are those that are paid, and remain once everyone has been raised. They go to
// those whose next steps fall due soonest. Largest remainders would spend one on someone who can
// wait, and have none when it's needed. With no spare steps, there's no cut.
fn find_cut(positions: [Position], progress: Progress) -> Cut? {
  proved require are_raised(positions, progress)
  claim never panics
  claim every who in positions { who.is_placed_by(result, positions, progress) }
  claim if result is some(cut) { cut.last_early.is_sound(progress) }
  claim positions.sum(who => who.total_among(positions, progress)) == progress.paid

  proof spare_steps_have_takers(positions, progress)
  step = progress.step
  spare_steps = (progress.paid - positions.sum(position => position.raised)) / step
  if spare_steps == 0 { return none }

  var queue = positions.filter(position => position.is_below_due(progress))
  prove every a in queue {
    every b in queue {
      every c in queue {
        if a.outranks(c, step) { a.outranks(b, step) or b.outranks(c, step) }
      }
    }
  } by {
    ranks_chain(a, b, c, step)
  }

  queue.sort_with((a, b) => a.comes_before(b, step))
  prove is_queue_for(queue, positions, progress)
  proof winners_head_the_queue(queue, positions, progress)
  last_early = queue[spare_steps - 1]
  is_tie = queue.get(spare_steps) is some(next) and next.falls_due_with(last_early, step)
  prove every who in positions {
    who.is_placed_by(Cut { last_early, is_tie }, positions, progress)
  } by {
    cut_places_everyone(who, Cut { last_early, is_tie }, queue, positions, progress)
  }

  proof totals_add_up(positions, positions, progress)
  Cut { last_early, is_tie }
}

fn Account.position(self, progress: Progress) -> Position {
  proved require @share <= progress.sum_of_shares
  claim result == position_of(self, progress)

  due = progress.due_for(@share)
  raised = max(@running_total, due.whole - due.whole % progress.step)
  Position { key: @key, share: @share, had: @running_total, raised }
}

fn Progress.due_for(self, share: Int) -> Fraction {
  require 0 <= share <= @sum_of_shares
  claim result.denominator == (if share == 0 { 1 } else { @sum_of_shares })
    and result.scaled() == @paid * share

  if share == 0 { return Fraction { whole: 0, numerator: 0, denominator: 1 } }
  portion(@paid, share, @sum_of_shares)
}

fn Position.installment(self, progress: Progress, cut: Cut?) -> Installment {
  proved require @is_sound(progress)

  proof next_step_fits(self, progress)
  standing = @standing(progress, cut)
  running_total = if standing is :paid_early(_) { @raised + progress.step } else { @raised }
  Installment {
    key: @key,
    share: @share,
    amount: running_total - @had,
    running_total,
    due: progress.due_for(@share),
    standing,
    tied: @is_below_due(progress) and @is_tied_at(cut, progress.step),
  }
}

fn Position.standing(self, progress: Progress, cut: Cut?) -> Standing {
  proved require @is_sound(progress)

  proof next_step_fits(self, progress)
  if @share == 0 { return :no_share }
  if @lead(progress) == 0 { return :at_due }
  if @lead(progress) > 0 { return :already_ahead }

  due_at = portion(progress.sum_of_shares, @raised + progress.step, @share)
  if @makes(cut, progress.step) { :paid_early(due_at) } else { :waiting(due_at) }
}

fn Position.makes(self, cut: Cut?, step: Int) -> Bool {
  cut is some(found) and not found.last_early.comes_before(self, step)
}

fn Position.is_tied_at(self, cut: Cut?, step: Int) -> Bool {
  cut is some(found) and found.is_tie and @falls_due_with(found.last_early, step)
}

fn Position.is_below_due(self, progress: Progress) -> Bool { @lead(progress) < 0 }

// How far the raised total is above its due, times the sum of the shares.
fn Position.lead(self, progress: Progress) -> i128 {
  i128(@raised) * progress.sum_of_shares - i128(progress.paid) * @share
}

// Whether this one's next step falls due sooner, or at the same point and it has the earlier key.
fn Position.comes_before(self, other: Position, step: Int) -> Bool {
  claim result == @outranks(other, step)

  delay = @delay_after(other, step)
  delay < 0 or (delay == 0 and @key < other.key)
}

fn Position.falls_due_with(self, other: Position, step: Int) -> Bool {
  @delay_after(other, step) == 0
}

// How much later this one's next step falls due than the other's, scaled to keep it whole.
fn Position.delay_after(self, other: Position, step: Int) -> i128 {
  (i128(@raised) + step) * other.share - (i128(other.raised) + step) * @share
}
