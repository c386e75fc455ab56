#!/bin/sh
# The demo's session keeps its checksums, and replays the same, however many threads run it.
set -e
work=$(mktemp -d)
trap 'rm -rf "$work"' EXIT
stet build demo/main.stet -o "$work/demo"
cd "$work"

STET_CORES=4 ./demo --out played > played.txt
grep -q '^step 1000: checksum 4fbd1f83, ' played.txt
grep -q 'burning oil' played.txt
test "$(cksum < played/session.replay)" = '196980472 528126'
STET_CORES=1 ./demo | cmp - played.txt

for cores in 1 2 3; do
  STET_CORES=$cores ./demo --replay played/session.replay --out "replayed$cores" | cmp - played.txt
  for picture in played/*.bmp; do
    cmp "$picture" "replayed$cores/${picture#played/}"
  done
done

head -c 100000 played/session.replay > short.replay
status=0
./demo --replay short.replay 2> refusal.txt || status=$?
test "$status" = 1
grep -q 'the file is damaged' refusal.txt
