#!/bin/sh
# Follows README.md as a user would: adds the package to a new program, and releases the example.
set -eu

package=$PWD
work=$(mktemp -d)
trap 'rm -rf "$work"' EXIT

# Prints README.md's block of code in some language.
readme_block() { sed -n "/^\`\`\`$1\$/,/^\`\`\`\$/p" "$package/README.md" | sed '1d;$d'; }

stet new "$work/user" tool empty
cd "$work/user"
stet add "$package" local/regions
readme_block stet > src/main.stet
stet release

readme_block text > expected.txt
out/main | diff expected.txt -
