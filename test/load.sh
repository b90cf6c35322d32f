#!/bin/sh
# Runs a million visits through an optimized build. The digest covers their bytes, statuses, screens,
# entries and text. The second leaves out a pet's visits once it has forgiven. Apart from what later
# formats add to the bytes, the rest are what the plain code gave before it was tuned.
set -eu

expected="1000000 visits, digest 7043420491386554156
956481 before any forgiving, digest 18156666344012024988"

stet build bench/load.stet -o tmp/load
found=$(tmp/load 1 check)
if [ "$found" != "$expected" ]; then
  echo "expected $expected, but found $found"
  exit 1
fi
