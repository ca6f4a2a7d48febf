#!/bin/sh
# Makes slips in a copy of the package, and checks that each fails a proof. A claim that calls a
# helper agrees with it even when it's wrong, and the proofs alone can't show that none does.
# Run it from the project's top. It takes a minute or two.
set -eu

work=$(mktemp -d)
trap 'rm -rf "$work"' EXIT
status=0

slip() {
  file=$1 edit=$2
  cp -R ./*.stet proofs "$work"
  sed "$edit" "$file" > "$work/$file"
  if cmp -s "$file" "$work/$file"; then
    echo "$edit no longer changes $file"
    exit 1
  fi

  if ! (cd "$work" && stet prove 2>&1) | grep -q 'this claim is false'; then
    echo "no claim is found false after $edit"
    status=1
  fi
}

slip payout.stet 's/total % step, step }/total % step, step: 1 }/'
slip pacing.stet 's/-> Bool { @tied }/-> Bool { not @tied }/'
exit $status
