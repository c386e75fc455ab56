#!/bin/sh
# Each of README.md's programs runs in a game that has added the package, and prints what it says.
set -e
package=$(pwd)
work=$(mktemp -d)
trap 'rm -rf "$work"' EXIT

# Prints a section's block in a language.
block() {
  sed -n "/^## $1/,/^## /p" "$package/README.md" | sed -n "/^\`\`\`$2/,/^\`\`\`\$/p" |
    sed '1d;$d'
}

stet build tests/slow_replays.stet --dev -o "$work/slow_replays"
cd "$work"
cp "$package/package.stet" .
stet add "$package" games/sandfall
for section in Use Players Charms; do
  block "$section" stet > main.stet
  block "$section" text > expected.txt
  stet build main.stet --dev -o game
  ./game | cmp - expected.txt
done

# This checksum is of the 100 round trips as a real session saved them.
./slow_replays
test "$(cksum < slow.replay)" = '1696322172 516174'
block Replays stet > main.stet
block Replays text > expected.txt
stet build main.stet --dev -o game

# The example allows a replay 2 s, and the system kills it if a whole run takes 4 s of CPU time.
play() { (ulimit -t 4 && ./game "$@"); }

play ordinary.replay slow.replay ordinary.replay | cmp - expected.txt

# It also outlasts a replay that's slow in one step, one that never ends, and one that's damaged.
for name in late endless; do
  sed "s/^slow/$name/" expected.txt > wanted.txt
  play ordinary.replay "$name.replay" ordinary.replay | cmp - wanted.txt
done

head -c 1000 slow.replay > short.replay
sed 's/^slow.*/short.replay: the file is damaged/' expected.txt > wanted.txt
play ordinary.replay short.replay ordinary.replay | cmp - wanted.txt
