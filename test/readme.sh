#!/bin/sh
# README.md's player runs in a game that has added the package, and prints what README.md says.
set -e
package=$(pwd)
work=$(mktemp -d)
trap 'rm -rf "$work"' EXIT

# Prints the block in a language from the section on players.
block() {
  sed -n '/^## Players/,/^## Materials/p' "$package/README.md" | sed -n "/^\`\`\`$1/,/^\`\`\`\$/p" |
    sed '1d;$d'
}

cd "$work"
cp "$package/package.stet" .
stet add "$package" games/sandfall
block stet > main.stet
block text > expected.txt
stet build main.stet --dev -o game
./game | cmp - expected.txt
