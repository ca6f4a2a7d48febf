#!/bin/sh
# Checks that a caller can reach only the calls that README.md promises won't panic.
set -eu

# These helpers panic on a step of 0, and rely on `split` to have refused it.
mkdir -p tmp
for call in 'recipient.least' 'recipient.most' 'exact.past_last_step'; do
  cat > tmp/misuse.stet <<END
import splits

fn main() {
  share = splits.split(1, [splits.Recipient { key: "ann", weight: 1 }]).shares[0]
  Console.print("{share.$call(Env.args().size)}")
}
END
  if ! stet check tmp/misuse.stet 2>&1 | grep -q 'error: private'; then
    echo "a caller can use $call"
    exit 1
  fi
done
