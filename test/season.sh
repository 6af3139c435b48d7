#!/bin/sh
# The optimized build has to give a whole season the reports that the first, untuned version did.
set -eu

mkdir -p tmp
stet build bench/season.stet -o tmp/season
test "$(tmp/season)" = "349938 reports, checksum a1eaec2ab561a8e6"
