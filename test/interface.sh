#!/bin/sh
# Checks that a caller can reach only the calls that README.md promises won't panic.
set -eu

# These helpers panic on a step of 0, and rely on `split` to have refused it.
mkdir -p tmp
for call in 'recipient.least' 'recipient.most' 'exact.past_last_step'; do
  cat > tmp/misuse.stet <<END
import splits

fn main() {
  share = splits.split(1, [splits.Recipient { key: "ann", weight: 1 }]).shares[0]
  Console.print("{share.$call(Env.args().size)}")
}
END
  if ! stet check tmp/misuse.stet 2>&1 | grep -q 'error: not-public'; then
    echo "a caller can use $call"
    exit 1
  fi
done

# An alias in splits.stet exports every `pub` method of its type, so a helper can get out unnoticed.
# Add a call here only if it has an answer for all of its arguments, and put it in README.md.
stet doc splits.stet --quiet | sed -n 's/^pub fn \([A-Za-z_.]*\).*/\1/p' | LC_ALL=C sort > tmp/calls.txt
diff - tmp/calls.txt <<END
Installment.is_tied
Payment.amounts
Payment.derivations
Payout.pay
Share.has_extra_step
Share.is_tied
Split.amounts
Split.derivations
Split.explain
Split.hand_leftover_to
Split.payout
Split.share_of
split
END
