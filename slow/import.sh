#!/bin/sh
# A program that adds the package mustn't be warned that it could panic, or loop forever, and
# README.md's example has to print what's shown there.
set -eu

package=$PWD
scratch=$(mktemp -d)
trap 'rm -rf "$scratch"' EXIT
cd "$scratch"
stet new program tool empty
cd program
stet add "$package" tax/interview > "$scratch/said" 2>&1
if grep -E 'panic|unproved guard|may not terminate' "$scratch/said"; then exit 1; fi

# Prints README.md's first block in a language.
first_block() {
  awk -v start="$1" 'on && /^```/ { exit } on; $0 == "```" start { on = 1 }' "$package/README.md"
}

first_block stet > src/main.stet
stet run > "$scratch/printed"
first_block text | diff - "$scratch/printed"
