// Pets whose owners come a little late. Time 0 is midnight at the start of day 0. A pufflet that's
// laid at noon and left alone gets hungry at 17:05, and calls in vain at 21:05.

import codec
import ../keypet {
  Act, Bedtime, Care, Event, Packed, Visit, diary_text, lay_egg, reset_clock, visit,
}
import ../species { Species }
import ../stock { pufflet }
import ./samples { acts_at, day, events_from, hour, time }

const usual_bedtime: Act = Act { at: time(0, 12), care: :set_bedtime(Bedtime(79_200, 9 * hour)) }

fn raised(acts: [Act], now: Int, species: Species = pufflet) -> Visit {
  visit(species, lay_egg(species, time(0, 12)), acts, now)
}

fn fed(saved: [u8], at: Int, species: Species = pufflet) -> Visit {
  visit(species, saved, acts_at(at, [:feed]), at)
}

fn left_until(now: Int) -> Packed { raised([], now).pet }
fn mistakes(seen: Visit) -> Int { seen.status.upbringing.mistakes }

fn times_of(event: Event, seen: Visit) -> List<Int> {
  seen.diary.filter(entry => entry.event == event).map(entry => Int(entry.at))
}

test "a meal that's half an hour late is forgiven" {
  before = raised([], time(0, 21, 34))
  expect mistakes(before) == 1 and times_of(:called_in_vain, before) == [time(0, 21, 5)]

  at = time(0, 21, 35)
  seen = fed(before.pet, at)
  expect events_from(seen, 0) == [(at, :accepted(:feed)), (at, :forgave)] and mistakes(seen) == 0
  expect diary_text(seen.diary) == """
       0d 09h35  You fed me. Yum!
       0d 09h35  You came in the end. I forgive you.

    """
}

test "exactly an hour is in time, and a second more isn't" {
  (saved, last) = (left_until(each(time(0, 12), time(0, 21, 5), time(0, 22))), time(0, 22, 5))
  expect times_of(:forgave, fed(saved, last)) == [last] and mistakes(fed(saved, last)) == 0

  late = fed(saved, last + 1)
  expect events_from(late, last) == [(last + 1, :accepted(:feed))] and mistakes(late) == 1
}

test "the hour pauses for the night" {
  saved = raised([usual_bedtime], time(0, 12)).pet
  seen = fed(saved, time(1, 7, 5))
  expect times_of(:fell_asleep, seen) == [time(0, 22)] and times_of(:woke, seen) == [time(1, 7)]
  expect mistakes(seen) == 0 and mistakes(fed(saved, time(1, 7, 5) + 1)) == 1
}

test "only the latest call is forgiven, once, when the last need is met" {
  at = time(1, 1, 35)
  seen = raised(acts_at(at, [:feed, :feed, :play]), at)
  expect times_of(:called_in_vain, seen) == [time(0, 21, 5), time(1, 1, 5)] and mistakes(seen) == 1
  expect events_from(seen, at)
    == [(at, :accepted(:feed)), (at, :accepted(:feed)), (at, :forgave), (at, :accepted(:play))]
}

test "the chance survives a reset of the clock" {
  seen = fed(reset_clock(pufflet, left_until(time(0, 21, 20)), 0), 2700)
  expect times_of(:forgave, seen) == [2700] and mistakes(seen) == 0
}

test "a save in format 3 has nothing to forgive" {
  hex = "0301010040830000002c010000000000500802280401000000000000500802840300010000000000"
    + "000000004c8277c3"
  saved = codec.from_hex(hex) else panic("the test's save is in hex")
  seen = fed(saved, time(0, 21, 35))
  expect events_from(seen, 0) == [(time(0, 21, 35), :accepted(:feed))] and mistakes(seen) == 1
}

test "school days raise a Starpuff" {
  var acts: List<Act> = [usual_bedtime]
  for days in 0..10 {
    for at in [time(days, 7, 30), time(days, 16), time(days, 21)] {
      if at > time(0, 12) { acts.extend(acts_at(at, [:clean, :feed, :play])) }
    }
  }

  seen = raised(acts, 10 * day)
  expect times_of(:called_in_vain, seen) == List.filled_by(9, days => time(days + 1, 15, 30))
  expect times_of(:forgave, seen) == List.filled_by(6, days => time(days + 1, 16))
  for index, entry in seen.diary {
    if entry.event == :forgave { expect seen.diary[index - 1].event == :accepted(:feed) }
  }

  expect times_of(:grew(:adult), seen) == [time(7, 12, 5)] and seen.status.form == "Starpuff"
  expect mistakes(seen) == 0 and seen.status.upbringing.games == 21
}
