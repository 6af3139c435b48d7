#!/bin/sh
# A program that adds the package mustn't be warned of unproved guards, or of loops that may not end.
set -eu

package=$PWD
scratch=$(mktemp -d)
trap 'rm -rf "$scratch"' EXIT
cd "$scratch"
stet new program tool empty
cd program
stet add "$package" tax/interview > "$scratch/said" 2>&1
! grep -E 'unproved guard|may not terminate' "$scratch/said"
