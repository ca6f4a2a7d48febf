#!/bin/sh
# Adds the package to a new program, and proves there what README.md says that a caller can. Such a
# proof looks at the package's guards afresh, so the package's own proofs don't show that it works.
# Run it from the project's top. It takes a minute or two the first time.
set -eu

package=$PWD
work=$(mktemp -d)
trap 'rm -rf "$work"' EXIT

stet new "$work/caller" tool empty > /dev/null
cd "$work/caller"
stet add "$package" local/splits

cat > src/main.stet <<'END'
must terminate

import local/splits { Recipient }

// These make every call that the package offers, and print all that can be printed.
fn report(total: Int, recipients: [Recipient], step: Int, key: Str) -> Text {
  claim never panics

  split = splits.split(total, recipients, step) catch problem { return "{problem}" }
  share = split.share_of(key) else return "{split.amounts()} {split.derivations()}"
  "{share.exact} {share.has_extra_step()} {share.is_tied()} {split.explain()}"
}

fn pay_out(total: Int, recipients: [Recipient], step: Int, payments: [Int]) -> Text {
  claim never panics

  split = splits.split(total, recipients, step) catch problem { return "{problem}" }
  var payout = split.payout(), text = ""
  for amount in payments {
    payment = payout.pay(amount) catch problem { return "{problem}" }
    text.add("{payment.amounts()} {payment.derivations()}")
    for each in payment.installments { text.add("{each.due} {each.is_tied()}") }
  }

  text
}

fn hand_over(total: Int, recipients: [Recipient], step: Int, key: Str) -> Text {
  claim never panics

  split = splits.split(total, recipients, step) catch problem { return "{problem}" }
  handover = split.hand_leftover_to(key) catch problem { return "{problem}" }
  "{handover.amounts} {handover.sentence}"
}

fn main() {
  recipients = [Recipient { key: "ann", weight: 1 }]
  Console.print(report(100, recipients, 1, "ann"))
  Console.print(pay_out(100, recipients, 1, [60, 40]))
  Console.print(hand_over(103, recipients, 5, "ann"))
}
END
stet prove --thorough
