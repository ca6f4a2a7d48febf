#!/bin/sh
# Checks that README.md's recipe for refunds is the one that's tested, and prints what it's said to.
set -eu

block() {
  sed -n '/^## Refunds$/,/^## /p' README.md | sed -n "/^\`\`\`$1\$/,/^\`\`\`\$/p" | sed '1d;$d'
}

mkdir -p tmp
block stet | sed 's|^import local/splits|import splits|' | diff - demo/refunds.stet
stet run demo/refunds.stet > tmp/refunds.txt
block text | diff - tmp/refunds.txt
