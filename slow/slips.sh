#!/bin/sh
# Makes slips in a copy of the package, and checks that each fails a proof. A claim that calls a
# helper agrees with it even when it's wrong, and the proofs alone can't show that none does.
# Run it from the project's top. It takes a minute or two.
set -eu

work=$(mktemp -d)
trap 'rm -rf "$work"' EXIT
status=0

slip() {
  file=$1 edit=$2 function=$3
  cp -R ./*.stet proofs "$work"
  sed "$edit" "$file" > "$work/$file"
  if cmp -s "$file" "$work/$file"; then
    echo "$edit no longer changes $file"
    exit 1
  fi

  (cd "$work" && stet check splits.stet > /dev/null 2>&1) || { echo "$edit doesn't compile"; exit 1; }
  if (cd "$work" && stet prove splits.stet "$function" > /dev/null 2>&1); then
    echo "$function is still proved after $edit"
    status=1
  fi
}

slip payout.stet 's/total % step, step }/total % step, step: 1 }/' Payout.pay
slip pacing.stet 's/-> Bool { @tied }/-> Bool { not @tied }/' installments_for
exit $status
