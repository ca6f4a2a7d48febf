#!/bin/sh
# Adds the package to a new program, and proves there what README.md says that a caller can. Such a
# proof looks at the package's guards afresh, so the package's own proofs don't show that it works.
# Run it from the project's top. It takes a minute or two the first time.
set -eu

package=$PWD
work=$(mktemp -d)
trap 'rm -rf "$work"' EXIT

stet new "$work/caller" tool empty > /dev/null
cd "$work/caller"
stet add "$package" local/splits

cat > src/main.stet <<'END'
import local/splits { Recipient }

fn leftover(total: Int, recipients: [Recipient], step: Int) -> Int? {
  claim never panics

  split = splits.split(total, recipients, step) catch _ { return none }
  split.leftover
}

fn main() { Console.print("{leftover(100, [Recipient { key: "ann", weight: 1 }], 1) else 0}") }
END
stet prove --thorough
