#!/bin/sh
# Follows README.md as a user would: adds the package to a new program, and releases each example.
set -eu

. test/new_importer.inc

# Prints README.md's nth block of code in some language.
readme_block() {
  awk -v language="$1" -v n="$2" '
    /^```/ { is_wanted = $0 == "```" language && ++seen == n; next }
    is_wanted
  ' "$package/README.md"
}

for example in 1 2; do
  readme_block stet $example > src/main.stet
  stet release

  readme_block text $example > expected.txt
  out/main | diff expected.txt -
done

# The third example has every rule that README.md offers to an importer's proofs.
readme_block stet 3 > src/main.stet
grep -q 'claim' src/main.stet
printf '\nfn main() {}\n' >> src/main.stet
stet release
