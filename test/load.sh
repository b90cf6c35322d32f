#!/bin/sh
# Runs a million visits through an optimized build. The digest covers their bytes, statuses, screens,
# entries and text, and was taken from the plain code before it was tuned.
set -eu

expected="1000000 visits, digest 1410321087801626638"

stet build bench/load.stet -o tmp/load
found=$(tmp/load 1 check)
if [ "$found" != "$expected" ]; then
  echo "expected $expected, but found $found"
  exit 1
fi
