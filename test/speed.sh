#!/bin/sh
# Times captions on crowded maps. A script in Stet isn't optimized, so this builds the program first.
set -eu

work=$(mktemp -d)
trap 'rm -rf "$work"' EXIT

stet build test/speed/main.stet -o "$work/speed"
"$work/speed"
