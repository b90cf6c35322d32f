#!/bin/sh
# Limits the work that a visit takes to cross a year. A unit stands for about a nanosecond, but it's
# counted and not timed, so a busy machine can't fail this. Each limit is about twice today's count.
set -eu

expect_at_most() {
  report=$(stet eval tests/work.tests --cost "$1()")
  units=$(echo "$report" | sed -n 's/.*cost: \([0-9][0-9]*\) units of work.*/\1/p')
  if [ -z "$units" ] || [ "$units" -gt "$2" ]; then
    echo "expected at most $2 units of work, but found: $report"
    exit 1
  fi
}

expect_at_most year_alone 33000
expect_at_most year_before_an_act 33000
expect_at_most year_of_care 1200000
expect_at_most year_as_an_egg 2000
expect_at_most year_without_hunger 145000
expect_at_most year_with_a_new_table 37000
expect_at_most year_with_a_bedtime 1400000
expect_at_most year_as_an_egg_with_a_bedtime 2300
expect_at_most year_of_rested_nights 1400000
