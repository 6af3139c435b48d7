#!/bin/sh
# A program that adds the package mustn't be warned that it could panic, or loop forever.
set -eu

package=$PWD
scratch=$(mktemp -d)
trap 'rm -rf "$scratch"' EXIT
cd "$scratch"
stet new program tool empty
cd program
stet add "$package" tax/interview > "$scratch/said" 2>&1
! grep -E 'panic|unproved guard|may not terminate' "$scratch/said"
