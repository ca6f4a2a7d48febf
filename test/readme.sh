#!/bin/sh
# Checks that each example in README.md prints the text that's shown after it, and that its recipe
# for refunds is the one that's proved and tested.
set -eu

# Prints the README's Nth block in this language, with the package imported as it is from here.
block() {
  awk -v fence="\`\`\`$1" -v wanted="$2" '
    /^```/ { inside = $0 == fence && ++seen == wanted; next }
    inside { sub("^import local/splits", "import splits"); print }
  ' README.md
}

mkdir -p tmp
examples=$(grep -c '^```stet$' README.md)
for number in $(seq "$examples"); do
  block stet "$number" > tmp/example.stet
  stet run tmp/example.stet > tmp/example.txt
  block text "$number" | diff - tmp/example.txt
done

# The recipe is the last example.
block stet "$examples" | diff - demo/refunds.stet
