#!/bin/sh
# The benchmark sees, counts, saves and replays just what it did before the engine was tuned.
set -e
work=$(mktemp -d)
trap 'rm -rf "$work"' EXIT
stet build bench/main.stet -o "$work/bench"

cat > "$work/expected.txt" <<END
seen 7ca1ab1a0b653da1, counted b77b9405be740dda, saved 88183bf2
played to 521b6e3a
1300031 bytes, ending in 7ad83d2e
replayed to 521b6e3a
END

for cores in 1 4; do
  STET_CORES=$cores "$work/bench" | cmp - "$work/expected.txt"
done
