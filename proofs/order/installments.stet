// Why the order of the recipients can't matter to a payment: its rules only count and add up the
// other accounts, and no order changes a count or a sum.

part of proved

spec fn are_among(a: [Account], b: [Account]) -> Bool {
  every account in a { b.has(account) }
}

proof fn same_accounts_are_reordered(a: [Account], b: [Account]) {
  require a.all_distinct(account => account.key), b.all_distinct(account => account.key)
  require are_among(a, b), are_among(b, a)
  claim is_permutation(a, b)
}

// Whether they're the same payout at the same point, apart from the order of the recipients.
spec fn are_reorderings(a: Payout, b: Payout) -> Bool {
  a.total == b.total
    and a.step == b.step
    and a.received == b.received
    and is_permutation(a.accounts, b.accounts)
}

proof fn first_accounts_are_among(a: Split, b: Split, first: Payout, second: Payout) {
  require is_permutation(splits.recipients_of(a.shares), splits.recipients_of(b.shares))
  require pay_the_same(a, b), first.is_start_of(a), second.is_start_of(b)
  claim are_among(first.accounts, second.accounts)

  permutation_has_same_items(splits.recipients_of(a.shares), splits.recipients_of(b.shares))
}

proof fn payouts_start_alike(a: Split, b: Split, first: Payout, second: Payout) {
  require are_rivals(a, b), first.is_start_of(a), second.is_start_of(b)
  claim are_reorderings(first, second)

  only_one_split_fits(a, b)

  // Each has all of the other's accounts.
  first_accounts_are_among(a, b, first, second)
  first_accounts_are_among(b, a, second, first)
  same_accounts_are_reordered(first.accounts, second.accounts)
}

proof fn rules_ignore_order(who: Position, a: [Position], b: [Position], now: Progress) {
  require is_permutation(a, b)
  claim who.wins_among(a, now) == who.wins_among(b, now)
}

proof fn only_one_installment_fits(
  x: Installment,
  y: Installment,
  who: Position,
  a: [Position],
  b: [Position],
  now: Progress,
) {
  require is_permutation(a, b), x.is_for(who, a, now), y.is_for(who, b, now), who.had <= who.raised
  claim x == y

  permutation_has_same_items(a, b)
  prove every other in a { other.wins_among(a, now) == other.wins_among(b, now) }

  prove who.is_tied_among(a, now) == who.is_tied_among(b, now)
  only_one_fraction_fits(x.due, y.due)
  scaling_keeps_order(who.had, who.raised, now.sum_of_shares)
  if x.standing is :paid_early(first) | :waiting(first)
      and y.standing is :paid_early(second) | :waiting(second) {
    only_one_fraction_fits(first, second)
  }
}

proof fn next_accounts_are_among(
  a: [Account],
  b: [Account],
  next_a: [Account],
  next_b: [Account],
  now: Progress,
) {
  require is_permutation(a, b),
    pacing.are_paid_up(next_a, a, now),
    pacing.are_paid_up(next_b, b, now)
  claim are_among(next_a, next_b)

  prove every at, account in next_a { next_b.has(account) } by {
    rules_ignore_order(
      pacing.position_of(a[at], now),
      pacing.positions_of(a, now),
      pacing.positions_of(b, now),
      now,
    )
  }
}

// Whether the answers differ only in the order of their installments.
spec fn answer_alike(x: Payment, y: Payment) -> Bool {
  x.paid == y.paid
    and x.sum_of_shares == y.sum_of_shares
    and x.held == y.held
    and x.to_come == y.to_come
    and every mine in x.installments {
      every theirs in y.installments {
        if mine.key == theirs.key { mine == theirs }
      }
    }
}

proof fn installments_are_alike(
  xs: [Installment],
  ys: [Installment],
  a: [Account],
  b: [Account],
  now: Progress,
) {
  require is_permutation(a, b), b.all_distinct(account => account.key)
  require pacing.are_installments_for(xs, a, now), pacing.are_installments_for(ys, b, now)
  claim every x in xs {
    every y in ys {
      if x.key == y.key { x == y }
    }
  }

  prove every from, x in xs {
    every to, y in ys {
      if x.key == y.key { x == y }
    }
  } by {
    if x.key == y.key {
      prove a[from] == b[to]
      only_one_installment_fits(
        x,
        y,
        pacing.position_of(a[from], now),
        pacing.positions_of(a, now),
        pacing.positions_of(b, now),
        now,
      )
    }
  }
}

// Makes the same payment to both, which leaves them as alike as they were.
fn pay_both(edit a: Payout, edit b: Payout, amount: Int) -> (Payment, Payment) {
  proved require are_reorderings(a, b)
  claim if succeeds { are_reorderings(a, b) and answer_alike(result.0, result.1) }

  spec old_a = a.accounts
  spec old_b = b.accounts
  x = a.pay(amount)
  y = b.pay(amount)
  spec now = a.progress()
  proof installments_are_alike(x.installments, y.installments, old_a, old_b, now)

  // Each still has all of the other's accounts.
  proof next_accounts_are_among(old_a, old_b, a.accounts, b.accounts, now)
  proof next_accounts_are_among(old_b, old_a, b.accounts, a.accounts, now)
  proof same_accounts_are_reordered(a.accounts, b.accounts)
  (x, y)
}
