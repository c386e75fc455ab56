#!/bin/sh
# README.md's player and charm run in a game that has added the package, and print what it says.
set -e
package=$(pwd)
work=$(mktemp -d)
trap 'rm -rf "$work"' EXIT

# Prints a section's block in a language.
block() {
  sed -n "/^## $1/,/^## /p" "$package/README.md" | sed -n "/^\`\`\`$2/,/^\`\`\`\$/p" |
    sed '1d;$d'
}

cd "$work"
cp "$package/package.stet" .
stet add "$package" games/sandfall
for section in Players Charms; do
  block "$section" stet > main.stet
  block "$section" text > expected.txt
  stet build main.stet --dev -o game
  ./game | cmp - expected.txt
done
