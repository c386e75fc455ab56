#!/bin/sh
# The built engine matches the plain version on made-up materials, on any number of threads and at
# both widths of vector. Each run has its own seeds.
set -e
work=$(mktemp -d)
trap 'rm -rf "$work"' EXIT

stet build tests/many_materials.stet -o "$work/wide"
STET_CORES=1 "$work/wide" 0
STET_CORES=4 "$work/wide" 100

stet build tests/many_materials.stet --no-avx512 -o "$work/narrow"
STET_CORES=2 "$work/narrow" 200
STET_CORES=3 "$work/narrow" 300
