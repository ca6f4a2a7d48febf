// Why a payment always brings enough to raise everyone to their due, and has someone below their
// due for every step that's then spare.

part of pacing

proof fn raising_is_sound(account: Account, earlier: Progress, now: Progress) {
  require now.follows(earlier), earlier.is_near_due(account.running_total, account.share)
  require account.share % now.step == 0, account.share <= now.sum_of_shares
  claim position_of(account, now).is_sound(now)

  scaling_keeps_order(earlier.paid, now.paid, account.share)
  scaling_keeps_order(now.owed_for(account.share), account.running_total, now.sum_of_shares)
}

pub proof fn raising_is_covered(accounts: [Account], earlier: Progress, now: Progress) {
  require are_on_pace(accounts, earlier), now.follows(earlier)
  claim are_raised(positions_of(accounts, now), now)

  prove every account in accounts { 0 <= account.share <= now.sum_of_shares }
  prove every account in accounts { position_of(account, now).is_sound(now) } by {
    raising_is_sound(account, earlier, now)
  }

  prove needed_by(accounts, now) <= now.paid
  prove positions_of(accounts, now).sum(position => position.raised) == needed_by(accounts, now)
}

// One who's below its due is a whole step or more below its share.
proof fn next_step_fits(position: Position, progress: Progress) {
  require position.is_sound(progress)
  claim if position.is_short(progress) { position.raised + progress.step <= position.share }
  claim if position.is_short(progress) {
    progress.is_near_due(position.raised + progress.step, position.share)
  }

  scaling_keeps_order(progress.paid, progress.sum_of_shares, position.share)
  scaling_keeps_order(position.raised, position.share, progress.sum_of_shares)
}

// Each who's below its due lacks less than a step, and the others lack nothing.
proof fn shortfalls_add_up(all: [Position], progress: Progress) {
  require every position in all { position.is_sound(progress) }

  spec raised = all.sum(position => position.raised)

  claim raised >= 0 and raised % progress.step == 0
  claim progress.paid * all.sum(position => position.share)
    <= (raised + all.count(position => position.is_short(progress)) * progress.step)
      * progress.sum_of_shares

  if all.size > 0 { shortfalls_add_up(all[..all.size - 1], progress) }
}

proof fn spare_steps_have_takers(all: [Position], progress: Progress) {
  require are_raised(all, progress)

  spec raised = all.sum(position => position.raised)
  spec spare_steps = spare_steps_of(all, progress)

  claim 0 <= raised and raised + spare_steps * progress.step == progress.paid
  claim 0 <= spare_steps <= all.count(position => position.is_short(progress))

  shortfalls_add_up(all, progress)

  // A step for each who is short would cover all that is spare.
  takers = all.count(position => position.is_short(progress))
  scaling_keeps_order(spare_steps, takers, progress.step)
}

// Next steps are ordered as the fractions that they fall due at are.
proof fn ranks_chain(a: Position, b: Position, c: Position, step: Int) {
  require a.share > 0, b.share > 0, c.share > 0
  claim if a.outranks(c, step) { a.outranks(b, step) or b.outranks(c, step) }
  claim if a.is_level_with(b, step) and b.is_level_with(c, step) { a.is_level_with(c, step) }
  claim if not b.outranks(a, step) and not c.outranks(b, step) and a.is_level_with(c, step) {
    a.is_level_with(b, step) and b.is_level_with(c, step)
  }
}

// Whether the queue has just those who are below their due, in the order of their rights to a step.
spec fn is_queue_for(queue: [Position], all: [Position], progress: Progress) -> Bool {
  is_permutation(queue, all.filter(position => position.is_short(progress)))
    and every later in 0..queue.size {
      every earlier in 0..later { queue[earlier].outranks(queue[later], progress.step) }
    }
}

proof fn place_is_index(queue: [Position], all: [Position], progress: Progress, at: Int) {
  require is_queue_for(queue, all, progress), 0 <= at < queue.size
  claim queue[at].place_among(all, progress) == at

  who = queue[at]
  prove queue[..at].count(other => other.outranks(who, progress.step)) == at
  prove queue[at..].count(other => other.outranks(who, progress.step)) == 0
  prove queue.count(other => other.outranks(who, progress.step)) == at
  prove all
      .filter(position => position.is_short(progress))
      .count(other => other.outranks(who, progress.step))
    == at
}

proof fn winners_head_the_queue(queue: [Position], all: [Position], progress: Progress) {
  require are_raised(all, progress), is_queue_for(queue, all, progress)

  spec spare_steps = spare_steps_of(all, progress)

  claim 0 <= spare_steps <= queue.size
  claim every position in queue {
    all.has(position) and position.is_short(progress) and position.share > 0
  }

  claim every position in all {
    if position.is_short(progress) { queue.has(position) }
  }

  claim every at, position in queue { position.wins_among(all, progress) == (at < spare_steps) }
  claim all.count(position => position.wins_among(all, progress)) == spare_steps

  short = all.filter(position => position.is_short(progress))
  spare_steps_have_takers(all, progress)
  permutation_has_same_items(queue, short)
  prove every at, position in queue { position.place_among(all, progress) == at } by {
    place_is_index(queue, all, progress, at)
  }

  prove queue[..spare_steps].count(position => position.wins_among(all, progress)) == spare_steps
  prove queue[spare_steps..].count(position => position.wins_among(all, progress)) == 0
}

// Whether the cut tells who's paid early and who's tied, as the rules do.
spec fn Position.is_placed_by(self, cut: Cut?, all: [Position], progress: Progress) -> Bool {
  if cut is some(found) {
    @wins_among(all, progress)
        == (@is_short(progress) and not found.last_early.outranks(self, progress.step))
      and @is_tied_among(all, progress)
        == (@is_short(progress)
          and found.is_tie
          and @is_level_with(found.last_early, progress.step))
  } else {
    not @wins_among(all, progress) and not @is_tied_among(all, progress)
  }
}

// Level steps stand together in the queue, so a tie takes in the last winner and the first to wait.
proof fn ties_are_across_cut(
  who: Position,
  queue: [Position],
  all: [Position],
  progress: Progress,
) {
  require are_raised(all, progress),
    is_queue_for(queue, all, progress),
    who.share > 0,
    who.is_short(progress)

  spec winners = spare_steps_of(all, progress)

  require 0 < winners <= queue.size

  claim who.is_tied_among(all, progress)
    == (winners < queue.size
      and queue[winners].is_level_with(queue[winners - 1], progress.step)
      and who.is_level_with(queue[winners - 1], progress.step))

  step = progress.step
  winners_head_the_queue(queue, all, progress)
  last = queue[winners - 1]
  if winners < queue.size {
    next = queue[winners]
    ranks_chain(who, last, next, step)
    prove last.wins_among(all, progress) and all.has(last)
    prove next.waits_among(all, progress) and all.has(next)
    if queue[..winners].find_where(other => who.is_level_with(other, step)) is some(won)
        and queue[winners..].find_where(other => who.is_level_with(other, step)) is some(lost) {
      winner = queue[won]
      loser = queue[winners + lost]
      ranks_chain(winner, who, loser, step)
      ranks_chain(winner, last, loser, step)
      ranks_chain(winner, next, loser, step)
      ranks_chain(who, winner, last, step)
      ranks_chain(next, winner, last, step)
    }
  }
}

proof fn cut_places_everyone(
  who: Position,
  cut: Cut,
  queue: [Position],
  all: [Position],
  progress: Progress,
) {
  require are_raised(all, progress), is_queue_for(queue, all, progress), all.has(who)

  spec winners = spare_steps_of(all, progress)

  require 0 < winners <= queue.size, cut.last_early == queue[winners - 1]
  require cut.is_tie
    == (winners < queue.size and queue[winners].is_level_with(cut.last_early, progress.step))

  claim who.is_placed_by(cut, all, progress)

  winners_head_the_queue(queue, all, progress)
  if queue.find(who) is some(at) {
    prove cut.last_early.outranks(who, progress.step) == (at >= winners)
    ties_are_across_cut(who, queue, all, progress)
  }
}

proof fn totals_add_up(items: [Position], all: [Position], progress: Progress) {
  claim items.sum(who => who.total_among(all, progress))
    == items.sum(who => who.raised)
      + items.count(who => who.wins_among(all, progress)) * progress.step

  if items.size > 0 { totals_add_up(items[..items.size - 1], all, progress) }
}

proof fn winners_outrank(winner: Position, loser: Position, all: [Position], progress: Progress) {
  require every position in all { position.is_sound(progress) }
  require winner.is_sound(progress), loser.is_sound(progress)
  require winner.wins_among(all, progress), loser.waits_among(all, progress)
  claim winner.outranks(loser, progress.step)

  if not winner.outranks(loser, progress.step) {
    prove every other in all {
      if other.is_short(progress) and other.outranks(loser, progress.step) {
        other.outranks(winner, progress.step)
      }
    }

    prove loser.place_among(all, progress) <= winner.place_among(all, progress)
  }
}

spec fn Position.needs_by(self, all: [Position], now: Progress, later: Progress) -> Int {
  max(@total_among(all, now), later.owed_for(@share))
}

// If a step that's paid early isn't yet owed at some later point, then nor is any that waits.
proof fn later_step_isnt_owed(winner: Position, loser: Position, later: Progress) {
  require winner.share > 0,
    loser.share > 0,
    later.sum_of_shares > 0,
    winner.outranks(loser, later.step)
  require winner.raised % later.step == 0, loser.raised % later.step == 0
  require later.owed_for(winner.share) < winner.raised + later.step
  claim later.owed_for(loser.share) <= loser.raised

  step = later.step
  prove later.owed_for(winner.share) <= winner.raised
  scaling_keeps_order(
    later.owed_for(winner.share) + step,
    winner.raised + step,
    later.sum_of_shares,
  )
  scaling_keeps_order(
    later.paid * winner.share,
    (winner.raised + step) * later.sum_of_shares,
    loser.share,
  )
  scaling_keeps_order(
    (winner.raised + step) * loser.share,
    (loser.raised + step) * winner.share,
    later.sum_of_shares,
  )
  scaling_keeps_order(
    later.paid * loser.share,
    (loser.raised + step) * later.sum_of_shares,
    winner.share,
  )
  scaling_keeps_order(later.owed_for(loser.share), loser.raised + step, later.sum_of_shares)
}

// Then nobody needs more than their own part of what's paid in between.
proof fn needs_only_its_part(
  who: Position,
  winner: Position,
  all: [Position],
  now: Progress,
  later: Progress,
) {
  require every position in all { position.is_sound(now) }
  require who.is_sound(now), winner.is_sound(now), later.follows(now), winner.wins_among(all, now)
  require later.owed_for(winner.share) < winner.raised + now.step
  claim now.sum_of_shares * who.needs_by(all, now, later)
    <= now.sum_of_shares * who.total_among(all, now) + (later.paid - now.paid) * who.share

  scaling_keeps_order(now.paid, later.paid, who.share)
  if who.waits_among(all, now) {
    winners_outrank(winner, who, all, now)
    later_step_isnt_owed(winner, who, later)
  }
}

proof fn parts_add_up(
  items: [Position],
  f: fn(Position) -> Int,
  g: fn(Position) -> Int,
  whole: Int,
  between: Int,
) {
  require every who in items { whole * f(who) <= whole * g(who) + between * who.share }
  claim whole * items.sum(f) <= whole * items.sum(g) + between * items.sum(who => who.share)

  if items.size > 0 { parts_add_up(items[..items.size - 1], f, g, whole, between) }
}

// Either every step that's paid early is owed by the later point anyway, and paying it now changes
// nothing there, or else one isn't, and then what's paid in between is enough.
proof fn paying_early_leaves_enough(all: [Position], now: Progress, later: Progress) {
  require are_raised(all, now), later.follows(now)
  require all.sum(who => who.total_among(all, now)) == now.paid
  require all.sum(who => max(who.had, later.owed_for(who.share))) <= later.paid
  claim all.sum(who => who.needs_by(all, now, later)) <= later.paid

  if all.first_where(
    who => who.wins_among(all, now) and later.owed_for(who.share) < who.raised + now.step
  ) is some(winner) {
    prove every who in all {
      now.sum_of_shares * who.needs_by(all, now, later)
        <= now.sum_of_shares * who.total_among(all, now) + (later.paid - now.paid) * who.share
    } by {
      needs_only_its_part(who, winner, all, now, later)
    }

    parts_add_up(
      all,
      who => who.needs_by(all, now, later),
      who => who.total_among(all, now),
      now.sum_of_shares,
      later.paid - now.paid,
    )
    scaling_keeps_order(
      all.sum(who => who.needs_by(all, now, later)),
      later.paid,
      now.sum_of_shares,
    )
  } else {
    prove every who in all {
      who.needs_by(all, now, later) <= max(who.had, later.owed_for(who.share))
    } by {
      owed_never_falls(who.share, now, later)
    }
  }
}

proof fn owed_never_falls(share: Int, now: Progress, later: Progress) {
  require later.follows(now), share >= 0
  claim now.owed_for(share) <= later.owed_for(share)
}

proof fn sums_match<T: Exact>(
  items: [T],
  all: [Position],
  f: fn(T) -> Int,
  g: fn(Position) -> Int,
) {
  require items.size == all.size, every at, item in items { f(item) == g(all[at]) }
  claim items.sum(f) == all.sum(g)
}

pub proof fn stays_on_pace(after: [Account], before: [Account], earlier: Progress, now: Progress) {
  require are_on_pace(before, earlier), now.follows(earlier), are_paid_up(after, before, now)
  require after.sum(account => account.running_total) == now.paid
  claim are_on_pace(after, now)

  all = positions_of(before, now)
  raising_is_covered(before, earlier, now)
  prove every at, account in after { now.is_near_due(account.running_total, account.share) } by {
    next_step_fits(all[at], now)
  }

  prove after.sum(account => account.share) == now.sum_of_shares
  sums_match(after, all, account => account.running_total, who => who.total_among(all, now))
  prove every later: Progress {
    if later.follows(now) { needed_by(after, later) <= later.paid }
  } by {
    if later.follows(now) {
      prove needed_by(before, later) <= later.paid
      prove all.sum(who => max(who.had, later.owed_for(who.share))) == needed_by(before, later)
      paying_early_leaves_enough(all, now, later)
      sums_match(
        after,
        all,
        account => max(account.running_total, later.owed_for(account.share)),
        who => who.needs_by(all, now, later),
      )
    }
  }
}

proof fn dues_add_up(accounts: [Account], progress: Progress) {
  require every account in accounts { account.running_total == 0 }
  claim needed_by(accounts, progress) * progress.sum_of_shares
    <= progress.paid * accounts.sum(account => account.share)
  claim if progress.sum_of_shares == 0 { needed_by(accounts, progress) == 0 }

  if accounts.size > 0 { dues_add_up(accounts[..accounts.size - 1], progress) }
}

pub proof fn starts_on_pace(accounts: [Account], start: Progress) {
  require start.paid == 0, accounts.all_distinct(account => account.key)
  require every account in accounts {
    account.running_total == 0 and account.share % start.step == 0
  }

  require accounts.sum(account => account.share) == start.sum_of_shares
  claim are_on_pace(accounts, start)

  prove every later: Progress {
    if later.follows(start) { needed_by(accounts, later) <= later.paid }
  } by {
    dues_add_up(accounts, later)
  }
}
