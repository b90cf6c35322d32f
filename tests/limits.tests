// Visits with a limit on how far ahead of the pet their times may be.

import random
import ../keypet { Act, TooFarAhead, Unreadable, lay_egg, reset_clock, visit, visit_within }
import ../species { Species }
import ../stock { pufflet }
import ./helpers { acts_at, day, hour }
import ./samples { any_care, hasty_species }

const launch = 1_800_000_000

test "a time in milliseconds is refused, and the egg is still there" {
  (egg, limit) = (lay_egg(pufflet, launch), 400 * day)
  expect visit_within(pufflet, egg, [], 1_800_000_060_000, limit) fails TooFarAhead {
    seconds: 1_798_200_060_000,
  }

  meal = acts_at(1_800_021_600_000, [:feed])
  expect visit_within(pufflet, egg, meal, 1_800_021_600, limit) fails TooFarAhead {
    seconds: 1_798_221_600_000,
  }

  status = visit_within(pufflet, egg, [], launch + 60, limit).status
  expect status.stage == :egg and status.age == 60

  unlimited = visit(pufflet, egg, [], 1_800_000_060_000).status
  expect unlimited.has_departed and unlimited.form == "Grumble"
}

test "exactly the limit is accepted, and an act on the way doesn't stretch it" {
  egg = lay_egg(pufflet, 0)
  seen = visit_within(pufflet, egg, [], day, day)
  expect seen == visit(pufflet, egg, [], day)
  expect seen.status.stage == :baby and seen.status.upbringing.mistakes == 3

  acts = acts_at(12 * hour, each([], [:feed]))
  expect visit_within(pufflet, egg, acts, day + 1, day) fails TooFarAhead { seconds: 86_401 }
}

test "unreadable bytes are refused as unreadable, whatever the times" {
  var saved = lay_egg(pufflet, 0)
  now = each(0, day + 1)
  expect visit_within(pufflet, saved[1..], [], now, day) fails Unreadable.wrong_size(47)

  saved[each(0..48)] ^= 1
  expect visit_within(pufflet, saved, [], now, day) fails Unreadable.damaged
}

test "another species' pet is refused as that, and not as too far ahead" {
  other = Species { ..pufflet, id: 2 }
  expect visit_within(
    other,
    lay_egg(pufflet, 0),
    [],
    172_800,
    86_400,
  ) fails Unreadable.other_species(1)
}

test "an act that's dated after now counts toward the limit, and takes the pet to its time" {
  (egg, cleaning) = (lay_egg(pufflet, 0), acts_at(86_400, [:clean]))
  seen = visit_within(pufflet, egg, cleaning, 3600, 86_400)
  expect seen.diary.last_items(2).map(entry => (entry.at, entry.event))
    == [(86_400, :refused(:clean, :already_clean)), (86_400, :clock_behind(82_800))]
  expect visit_within(pufflet, egg, cleaning, 3600, 86_399) fails TooFarAhead { seconds: 86_400 }
}

test "a limit of 0 accepts the pet's present and its past" {
  saved = visit(pufflet, lay_egg(pufflet, 0), [], 7 * hour).pet
  now = each(7 * hour, 6 * hour)
  expect visit_within(pufflet, saved, [], now, 0) == visit(pufflet, saved, [], now)
  expect visit_within(pufflet, saved, [], 7 * hour + 1, 0) fails TooFarAhead { seconds: 1 }
}

test "a departed pet's limit is counted from its last visit, and not from its departure" {
  gone = visit(pufflet, lay_egg(pufflet, 0), [], 4000 * day).pet
  expect visit_within(pufflet, gone, [], 4001 * day, day).status.has_departed
  expect visit_within(pufflet, gone, [], 4001 * day + 1, day) fails TooFarAhead { seconds: day + 1 }
}

test "the largest time and the largest limit don't overflow" {
  most = Int.max_value()
  egg = lay_egg(pufflet, each(0, 1, most))
  expect visit_within(pufflet, egg, [], most, most) == visit(pufflet, egg, [], most)
  expect visit_within(pufflet, lay_egg(pufflet, most), [], 0, 0).status.age == 0
  expect visit_within(pufflet, lay_egg(pufflet, 0), [], most, most - 1) fails TooFarAhead {
    seconds: Int.max_value(),
  }
}

test "after a refusal, an app can believe the clock or reset it" {
  (egg, now) = (lay_egg(pufflet, 0), 500 * day)
  expect visit_within(pufflet, egg, [], now, 400 * day) fails TooFarAhead { seconds: 500 * day }
  expect visit_within(pufflet, egg, [], now, 500 * day).status.age == 500 * day
  expect visit_within(pufflet, reset_clock(pufflet, egg, now), [], now, 0).status.age == 0
}

test "a refusal says how far ahead the visit was" {
  expect "{TooFarAhead { seconds: 1 }}"
    == "the visit is 1 second ahead of the pet, which is over its limit"
}

test "a limit refuses by the furthest time, wherever it's listed, or changes nothing" (seed: u64) {
  var rng = random.new(seed), latest = 1000
  species = hasty_species(edit rng)
  var saved = lay_egg(species, latest)
  for _ in 0..50 {
    times = List.filled_by(1 + rng.below(5), _ => latest + rng.between(-20, 60))
    acts = times[1..].map(at => Act { at, care: any_care(edit rng, at) })
    (now, limit) = (times[0], rng.below(70))
    furthest = times.max() else panic("there's a time")
    if furthest > latest + limit {
      expect visit_within(species, saved, acts, now, limit) fails TooFarAhead {
        seconds: furthest - latest,
      }
    } else {
      seen = visit_within(species, saved, acts, now, limit)
      expect seen == visit(species, saved, acts, now)
      (saved, latest) = (seen.pet, max(latest, furthest))
    }
  }
}
