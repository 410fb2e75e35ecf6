#!/bin/sh
# Times captions on crowded maps. A script in Stet isn't optimized, so this builds bench/ first.
set -eu

work=$(mktemp -d)
trap 'rm -rf "$work"' EXIT

stet build bench/main.stet -o "$work/speed"
"$work/speed"
