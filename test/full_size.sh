#!/bin/sh
# The built engine matches the plain version on any number of threads, at both widths of vector.
set -e
work=$(mktemp -d)
trap 'rm -rf "$work"' EXIT

stet build tests/full_size.stet -o "$work/wide"
for cores in 1 2 4; do
  STET_CORES=$cores "$work/wide" busy_world
done
for check in demo thin_worlds long_shoves most_reactions lone_changes; do
  "$work/wide" "$check"
done

stet build tests/full_size.stet --no-avx512 -o "$work/narrow"
STET_CORES=3 "$work/narrow" busy_world
