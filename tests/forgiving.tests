// Pets whose owners come a little late. A pufflet that's laid at noon and left alone gets hungry at
// 17:05, and calls in vain at 21:05.

import ../keypet { Bedtime, Event, Packed, Visit, diary_text, reset_clock, visit }
import ../species { Appetite, EarnedForm, Growth, Species }
import ../stock { pufflet }
import ./helpers {
  acts_at, daily_care, day, events_from, from_noon, hour, save_from, time, with_bedtime,
}

fn fed(saved: [u8], at: Int, species: Species = pufflet) -> Visit {
  visit(species, saved, acts_at(at, [:feed]), at)
}

fn left_until(now: Int) -> Packed { from_noon([], now).pet }
fn mistakes(seen: Visit) -> Int { seen.status.upbringing.mistakes }

fn times_of(event: Event, seen: Visit) -> List<Int> {
  seen.diary.filter(entry => entry.event == event).map(entry => Int(entry.at))
}

test "a meal that's half an hour late is forgiven" {
  before = from_noon([], time(0, 21, 34))
  expect mistakes(before) == 1 and times_of(:called_in_vain, before) == [time(0, 21, 5)]

  at = time(0, 21, 35)
  seen = fed(before.pet, at)
  expect events_from(seen, 0) == [(at, :accepted(:feed)), (at, :forgave)] and mistakes(seen) == 0
  expect diary_text(seen.diary) == """
       0d 09h35  You fed me. Yum!
       0d 09h35  You came in the end. I forgive you.

    """
}

test "exactly an hour is in time, and a second more isn't" {
  (saved, last) = (left_until(each(time(0, 12), time(0, 21, 5), time(0, 22))), time(0, 22, 5))
  expect times_of(:forgave, fed(saved, last)) == [last] and mistakes(fed(saved, last)) == 0

  late = fed(saved, last + 1)
  expect events_from(late, last) == [(last + 1, :accepted(:feed))] and mistakes(late) == 1
}

test "the hour pauses for the night" {
  saved = with_bedtime([], time(0, 12)).pet
  seen = fed(saved, time(1, 7, 5))
  expect times_of(:fell_asleep, seen) == [time(0, 22)] and times_of(:woke, seen) == [time(1, 7)]
  expect mistakes(seen) == 0 and mistakes(fed(saved, time(1, 7, 5) + 1)) == 1
}

test "only the latest call is forgiven, once, when the last need is met" {
  at = time(1, 1, 35)
  seen = from_noon(acts_at(at, [:feed, :feed, :play]), at)
  expect times_of(:called_in_vain, seen) == [time(0, 21, 5), time(1, 1, 5)] and mistakes(seen) == 1
  expect events_from(seen, at)
    == [(at, :accepted(:feed)), (at, :accepted(:feed)), (at, :forgave), (at, :accepted(:play))]
}

test "the chance survives a reset of the clock" {
  seen = fed(reset_clock(pufflet, left_until(time(0, 21, 20)), 0), 2700)
  expect times_of(:forgave, seen) == [2700] and mistakes(seen) == 0
}

test "a save in format 3 has nothing to forgive" {
  hex = "0301010040830000002c010000000000500802280401000000000000500802840300010000000000"
    + "000000004c8277c3"
  saved = save_from(hex)
  seen = fed(saved, time(0, 21, 35))
  expect events_from(seen, 0) == [(time(0, 21, 35), :accepted(:feed))] and mistakes(seen) == 1
}

test "school days raise a Starpuff" {
  times = [time(0, 7, 30), time(0, 16), time(0, 21)]
  acts = daily_care(time(0, 12), 10 * day, times, [:clean, :feed, :play])
  seen = with_bedtime(acts, 10 * day)
  expect times_of(:called_in_vain, seen) == List.filled_by(9, days => time(days + 1, 15, 30))
  expect times_of(:forgave, seen) == List.filled_by(6, days => time(days + 1, 16))
  for index, entry in seen.diary {
    if entry.event == :forgave { expect seen.diary[index - 1].event == :accepted(:feed) }
  }

  expect times_of(:grew(:adult), seen) == [time(7, 12, 5)] and seen.status.form == "Starpuff"
  expect mistakes(seen) == 0 and seen.status.upbringing.games == 21
}

test "a second need that's met within the hour isn't forgiven too" {
  // Its meal becomes a mess a minute later, and it still has the first of its two mistakes.
  species = Species { ..pufflet, appetite: Appetite { ..pufflet.appetite, digestion_seconds: 60 } }
  at = time(1, 1, 35)
  seen = from_noon(acts_at(at, [:feed, :feed]) + acts_at(at + 120, [:clean]), at + 120, species)
  expect times_of(:accepted(:clean), seen) == [at + 120]
  expect times_of(:forgave, seen) == [at] and mistakes(seen) == 1
}

test "a sleeper forgives if its last mess is cleaned up, but not for a meal that it refuses" {
  // It makes a mess at 18:30, and calls in vain as it falls asleep at 22:30.
  bedtime = acts_at(time(0, 12), [:set_bedtime(Bedtime(time(0, 22, 30), 9 * hour))])
  slow = Species { ..pufflet, appetite: Appetite { ..pufflet.appetite, hungry_at: 4 * 18 * hour } }
  at = time(1, 3)
  acts = bedtime + acts_at(time(0, 14, 30), [:feed]) + acts_at(at, [:feed, :clean])
  seen = from_noon(acts, at, slow)
  expect events_from(seen, at)
    == [(at, :refused(:feed, :asleep)), (at, :accepted(:clean)), (at, :forgave)]
  expect seen.status.is_asleep and mistakes(seen) == 0
}

test "the 254th mistake is forgiven, and no later one" {
  calls = each(254, 255, 256)
  at = time(0, 17, 5) + calls * 10
  seen = from_noon(acts_at(at, [:feed]), at, Species { ..pufflet, patience_seconds: 10 })
  expect times_of(:called_in_vain, seen).size == calls
  expect times_of(:forgave, seen).size == Int(calls == 254)
  expect mistakes(seen) == if calls == 254 { 253 } else { 255 }
}

test "a new table keeps the chance, and doesn't change the hour" {
  update = Species { ..pufflet, patience_seconds: each(2, 9) * hour }
  saved = left_until(time(0, 21, 20))
  expect mistakes(fed(saved, time(0, 22, 5), update)) == 0
  expect mistakes(fed(saved, time(0, 22, 5) + 1, update)) == 1
}

test "a need that a new table ends isn't forgiven, and the rest of the hour is kept" {
  // At 21:20 it has 45 minutes left, and under this table it isn't hungry until 22:05.
  appetite = Appetite { ..pufflet.appetite, hungry_at: 4 * 10 * hour }
  (update, at) = (Species { ..pufflet, appetite }, time(0, 21, 20))
  played = visit(update, left_until(at), acts_at(at, [:play]), at)
  expect events_from(played, 0) == [(at, :accepted(:play))]
  expect mistakes(fed(played.pet, time(0, 22, 50), update)) == 0
  expect mistakes(fed(played.pet, time(0, 22, 50) + 1, update)) == 1
}

test "growing up ends the chance, so the form doesn't depend on a look" {
  // It grows up at 21:20, and one mistake costs it the only form that there is to earn.
  species = Species {
    ..pufflet,
    growth: Growth { ..pufflet.growth, baby_size: 4 * 9 * hour, child_size: 4 * 15 * 60 },
    earned_forms: [EarnedForm { ..pufflet.earned_forms[1], most_mistakes: 0 }],
  }

  grows_at = time(0, 21, 20)
  expect from_noon(acts_at(grows_at - 1, [:feed]), day, species).status.form == "Dozer"

  looked = from_noon([], each(time(0, 12), grows_at), species)
  seen = fed(looked.pet, each(grows_at, time(0, 21, 35)), species)
  expect seen.status.form == "Grumble" and mistakes(seen) == 1 and times_of(:forgave, seen) == []
}
