#!/bin/sh
# Runs a million visits through an optimized build. The digest covers their bytes, statuses, screens,
# entries and text. Apart from what later formats add to the bytes, they're what the plain code gave
# before it was tuned.
set -eu

expected="1000000 visits, digest 18043072937373476950"

stet build bench/load.stet -o tmp/load
found=$(tmp/load 1 check)
if [ "$found" != "$expected" ]; then
  echo "expected $expected, but found $found"
  exit 1
fi
