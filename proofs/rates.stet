// Why only one set of exact values adds up to an amount: a higher rate gives nobody less, so two
// rates that give the same sum give everyone the same value.

part of proved

proof fn higher_rate_gives_no_less(who: Recipient, low: Division, high: Division, step: Int) {
  require who.weight >= 0, low.amount * high.weight <= high.amount * low.weight
  claim splits.fair_value(who, low, step) * high.weight
    <= splits.fair_value(who, high, step) * low.weight

  scaling_moves_inside(
    who.lowest(step) * low.weight,
    low.amount * who.weight,
    who.highest(step) * low.weight,
    high.weight,
  )
}

proof fn scaling_moves_inside(low: Int, value: Int, high: Int, factor: Int) {
  require factor > 0
  claim max(low, min(value, high)) * factor == max(low * factor, min(value * factor, high * factor))
}

proof fn equal_sums_have_equal_terms(
  recipients: [Recipient],
  f: fn(Recipient) -> Int,
  g: fn(Recipient) -> Int,
) {
  require every who in recipients { f(who) <= g(who) }
  claim recipients.sum(f) <= recipients.sum(g)
  claim if recipients.sum(f) == recipients.sum(g) {
    every who in recipients { f(who) == g(who) }
  }

  if recipients.size > 0 {
    equal_sums_have_equal_terms(recipients[..recipients.size - 1], f, g)
  }
}

pub proof fn rates_agree(
  recipients: [Recipient],
  low: Division,
  high: Division,
  amount: Int,
  step: Int,
) {
  require every who in recipients { who.weight >= 0 }
  require low.amount * high.weight <= high.amount * low.weight
  require recipients.sum(who => splits.fair_value(who, low, step)) == amount * low.weight
  require recipients.sum(who => splits.fair_value(who, high, step)) == amount * high.weight
  claim every who in recipients {
    splits.fair_value(who, low, step) * high.weight
      == splits.fair_value(who, high, step) * low.weight
  }

  prove every who in recipients {
    high.weight * splits.fair_value(who, low, step)
      <= low.weight * splits.fair_value(who, high, step)
  } by {
    higher_rate_gives_no_less(who, low, high, step)
  }

  sum_scaled(
    recipients,
    high.weight,
    who => splits.fair_value(who, low, step),
    who => high.weight * splits.fair_value(who, low, step),
  )
  sum_scaled(
    recipients,
    low.weight,
    who => splits.fair_value(who, high, step),
    who => low.weight * splits.fair_value(who, high, step),
  )
  equal_sums_have_equal_terms(
    recipients,
    who => high.weight * splits.fair_value(who, low, step),
    who => low.weight * splits.fair_value(who, high, step),
  )
}
