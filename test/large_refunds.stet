// Pays a million recipients, and refunds it all by README.md's recipe. Both refunds start afresh,
// and the second is in steps of 1.

import splits { Recipient }
import ../demo/refunds { Ledger }
import ./large/million { check, count, key_for }

fn main() {
  recipients = List.filled_by(count, at => Recipient { key: key_for(at), weight: 1 + at % 7 })
  total = Int.max_value()
  var ledger = Ledger(splits.split(total, recipients, step: 1000))
  _ = ledger.pay(total)
  start = Clock.monotonic()
  first = ledger.refund(total / 3)
  Console.print("refunds: the first took {(Clock.monotonic() - start).ms()} ms")

  check(ledger.holdings.all(holding => holding >= 0), "nobody returns more than they hold")
  _ = ledger.hand_leftover_to(key_for(0))
  check(first.sum() + ledger.refund(total - total / 3).sum() == total, "the refunds add up")
  check(ledger.holdings.all(holding => holding == 0), "everyone ends with nothing")
}
