// The ways to raise a pufflet that README.md promises.

import ../keypet { Act, Care, Status, lay_egg, visit }
import ../stock { pufflet }
import ./samples { acts_at, day, time }

const full_care: List<Care> = [:wake, :clean, :feed, :play]

// Raises a pufflet that's laid at 0, with visits some minutes past these hours of each day.
fn raised(hours: [Int], minutes: Int, cares: [Care]) -> Status {
  var acts = List<Act>()
  for days in 0..30 {
    for hours_in in hours { acts.extend(acts_at(time(days, hours_in, minutes), cares)) }
  }

  visit(pufflet, lay_egg(pufflet, 0), acts, 30 * day).status
}

test "three visits a day that never wake it make a Scamp" {
  expect raised([1, 6, 12], 0, [:clean, :feed]).form == "Scamp"
}

test "two visits a day make a Scamp" { expect raised([1, 4], 0, full_care).form == "Scamp" }

test "visits at 1, 9 and 17 hours make a Starpuff, even five minutes late" {
  expect raised([1, 9, 17], 5, full_care).form == "Starpuff"
}
