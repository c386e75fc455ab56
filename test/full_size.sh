#!/bin/sh
# The built engine matches the plain version on any number of threads, at both widths of vector.
set -e
work=$(mktemp -d)
trap 'rm -rf "$work"' EXIT

stet build tests/full_size.stet -o "$work/wide"
for cores in 1 2 4; do
  STET_CORES=$cores "$work/wide"
done
"$work/wide" demo

stet build tests/full_size.stet --no-avx512 -o "$work/narrow"
STET_CORES=3 "$work/narrow"
