// Pets whose owners set a bedtime.

import ../keypet { Act, Bedtime, BedtimeStatus, Care, diary_text, lay_egg, reset_clock, visit }
import ../species { Species }
import ../stock { pufflet }
import ./helpers {
  acts_at, daily_care, day, events_from, from_noon, hour, time, times_at, usual_bedtime,
  with_bedtime,
}

fn nine_hours(seconds_to_change: Int) -> BedtimeStatus {
  BedtimeStatus { length: 9 * hour, seconds_to_change }
}

test "a pet that's left alone sleeps each night, and only calls by day" {
  seen = with_bedtime([], time(2, 8))
  expect events_from(seen, 0) == [
    (time(0, 12), :accepted(usual_bedtime)),
    (time(0, 12, 5), :grew(:baby)),
    (time(0, 17, 5), :got_hungry),
    (time(0, 21, 5), :called_in_vain),
    (time(0, 22), :fell_asleep),
    (time(1, 7), :woke),
    (time(1, 10, 5), :called_in_vain),
    (time(1, 12, 50), :began_starving),
    (time(1, 14, 5), :called_in_vain),
    (time(1, 18, 5), :called_in_vain),
    (time(1, 22), :fell_asleep),
    (time(2, 7), :woke),
    (time(2, 7, 5), :called_in_vain),
  ]

  expect seen.status.upbringing.mistakes == 5 and not seen.status.is_night
  expect seen.status.bedtime == nine_hours(50_400)
  expect with_bedtime([], time(2, 8), :set_bedtime(Bedtime(time(500, 22), 9 * hour))).pet
    == seen.pet
}

test "three visits a day raise a Starpuff at any hour of laying, but only with a bedtime" {
  laid_at = time(0, each(0..24))
  acts = daily_care(laid_at + 1, 10 * day, times_at([8, 13, 19]), [:clean, :feed, :play])
  egg = lay_egg(pufflet, laid_at)
  seen = visit(pufflet, egg, acts_at(laid_at, [usual_bedtime]) + acts, 10 * day)
  expect seen.status.form == "Starpuff"
  expect seen.status.upbringing.mistakes == 0 and seen.status.upbringing.games == 21
  expect not seen.diary.any(entry => entry.event == :refused(:feed, :asleep))
  expect visit(pufflet, egg, acts, 10 * day).status.form != "Starpuff"
}

test "an egg that's laid at night is awake until it hatches" {
  laid_at = time(0, 23)
  egg = visit(pufflet, lay_egg(pufflet, laid_at), acts_at(laid_at, [usual_bedtime]), laid_at)
  expect egg.status.is_night and not egg.status.is_asleep
  expect egg.status.bedtime == nine_hours(28_800)
  expect events_from(egg, 0) == [(laid_at, :accepted(usual_bedtime))]
  expect events_from(visit(pufflet, egg.pet, [], time(1, 7)), 0)
    == [(time(0, 23, 5), :grew(:baby)), (time(0, 23, 5), :fell_asleep), (time(1, 7), :woke)]
}

test "a pet can be woken for a meal at night, and tucked in again" {
  at = time(0, 23)
  expect events_from(with_bedtime(acts_at(at, [:feed, :wake, :feed, :tuck_in]), time(1, 8)), at)
    == [
      (at, :refused(:feed, :asleep)),
      (at, :accepted(:wake)),
      (at, :accepted(:feed)),
      (at, :forgave),
      (at, :accepted(:tuck_in)),
      (time(1, 3), :made_mess),
      (time(1, 7), :woke),
      (time(1, 7, 50), :got_hungry),
    ]
}

test "a pet that's woken at night stays up without calling, until it's exhausted" {
  waking = acts_at(time(0, 23), [:wake])
  late = with_bedtime(waking, time(1, 3))
  icons = late.screen.rows[..8]
  expect not late.status.is_asleep and icons.any(row => row >> 24 != 0)
  expect icons.all(row => row & 0xff_ffff == 0)

  seen = with_bedtime(waking, time(1, 12))
  expect events_from(seen, time(1, 0))
    == [(time(1, 6, 50), :began_starving), (time(1, 9, 5), :fell_asleep)]
  expect seen.status.upbringing.mistakes == 1
}

test "a change of bedtime is a nightfall or a morning only if it changes whether it's night" {
  later: Care = :set_bedtime(Bedtime(time(1, 2), 8 * hour))
  acts = [
    Act { at: time(0, 23), care: usual_bedtime },
    Act { at: time(0, 23, 30), care: :wake },
    Act { at: time(0, 23, 40), care: usual_bedtime },
    Act { at: time(0, 23, 50), care: :tuck_in },
    Act { at: time(1, 1), care: later },
  ]

  seen = from_noon(acts, time(1, 11))
  expect seen.status.upbringing.mistakes == 1
  expect events_from(seen, time(0, 22)) == [
    (time(0, 23), :accepted(usual_bedtime)),
    (time(0, 23), :fell_asleep),
    (time(0, 23, 30), :accepted(:wake)),
    (time(0, 23, 50), :accepted(:tuck_in)),
    (time(1, 1), :accepted(later)),
    (time(1, 1), :woke),
    (time(1, 2), :fell_asleep),
    (time(1, 10), :woke),
  ]
}

test "removing the bedtime at night is a morning" {
  seen = with_bedtime(acts_at(time(0, 23), [:remove_bedtime]), time(1, 6, 30))
  expect seen.status.bedtime is none and not seen.status.is_night
  expect events_from(seen, time(0, 23)) == [
    (time(0, 23), :accepted(:remove_bedtime)),
    (time(0, 23), :woke),
    (time(1, 2, 5), :called_in_vain),
    (time(1, 6, 5), :called_in_vain),
  ]
}

test "after the clock is reset, nightfall is as far off as it was" {
  reset = reset_clock(pufflet, with_bedtime([], time(0, 20)).pet, 0)
  expect events_from(visit(pufflet, reset, [], 43_200), 0)
    == [(3900, :called_in_vain), (7200, :fell_asleep), (39_600, :woke)]
}

test "a night includes nightfall and not morning, and the countdown is never 0" {
  for (now, is_night, seconds) in [
    (time(0, 22) - 1, false, 1),
    (time(0, 22), true, 9 * hour),
    (time(1, 7) - 1, true, 1),
    (time(1, 7), false, 15 * hour),
  ] {
    status = with_bedtime([], now).status
    expect status.is_night == is_night and status.is_asleep == is_night
    expect status.bedtime == nine_hours(seconds)
  }
}

test "setting the same bedtime again changes no byte, even in the second of nightfall" {
  now = each(time(0, 13), time(0, 22), time(1, 1), time(1, 7))
  acts = acts_at(now, each([], [Care.wake]))
  expect with_bedtime(acts + acts_at(now, [usual_bedtime]), now).pet == with_bedtime(acts, now).pet
}

test "the bedtime that a pet already has gets no entry, whichever nightfall it names" {
  (saved, at) = (with_bedtime([], time(0, 13)).pet, time(0, 14))
  seen = visit(pufflet, saved, acts_at(at, [:set_bedtime(Bedtime(time(5, 22), 9 * hour))]), at)
  expect seen.diary == [] and seen.pet == visit(pufflet, saved, [], at).pet
}

test "a bedtime is told if it's the first, has another length, or moves the nights after a reset" {
  (first, at) = (with_bedtime([], time(0, 13)), time(0, 14))
  expect events_from(first, 0)[0] == (time(0, 12), :accepted(usual_bedtime))

  shorter: Care = :set_bedtime(Bedtime(79_200, 8 * hour))
  expect events_from(visit(pufflet, first.pet, acts_at(at, [shorter]), at), 0)
    == [(at, :accepted(shorter))]

  reset = reset_clock(pufflet, first.pet, at)
  expect events_from(visit(pufflet, reset, acts_at(at, [usual_bedtime]), at), 0)
    == [(at, :accepted(usual_bedtime))]
}

test "of several settings and removals, only those that change the bedtime are told" {
  at = time(0, 14)
  acts =
    acts_at(at, [:remove_bedtime, usual_bedtime, usual_bedtime, :remove_bedtime, :remove_bedtime])
  expect diary_text(from_noon(acts, at).diary) == """
       0d 00h05  I hatched!
       0d 02h00  You set my bedtime.
       0d 02h00  You took away my bedtime.

    """
}

test "a late act that leaves the bedtime as it is still shows that it's late" {
  (saved, at) = (with_bedtime([], time(0, 13)).pet, time(0, 13))
  expect events_from(visit(pufflet, saved, acts_at(at - 60, [usual_bedtime]), at), 0)
    == [(at, :clock_behind(60))]
}

test "a pet that has departed refuses even the bedtime that it has, or the removal of none" {
  (care, at) = (each(usual_bedtime, :remove_bedtime), 3651 * day)
  seen = with_bedtime(acts_at(at, [care]), at, care)
  expect events_from(seen, at) == [(at, :refused(care, :departed))]
}

test "a backdated bedtime erases no mistake, and its nights fall at the time that it gives" {
  saved = from_noon([], time(1, 3)).pet
  status = visit(pufflet, saved, acts_at(time(0, 12), [usual_bedtime]), time(1, 3)).status
  expect status.upbringing.mistakes == 2 and status.is_hungry and status.is_asleep
  expect status.bedtime == nine_hours(4 * hour)
}

test "a bedtime that's moved twice a day hides neglect" {
  var acts = List<Act>()
  for at in 0..30 * day by 11 * hour {
    acts.push(Act { at, care: :set_bedtime(Bedtime(at, 12 * hour)) })
  }

  status = visit(pufflet, lay_egg(pufflet, 0), acts, 30 * day).status
  expect status.is_starving and status.is_ill
  expect status.form == "Dozer" and status.upbringing.mistakes == 0
}

test "a bedtime survives a new table" {
  update = Species { ..pufflet, patience_seconds: 60 }
  seen = visit(update, with_bedtime([], time(0, 23)).pet, [], time(1, 7))
  expect events_from(seen, 0) == [(time(1, 7), :woke)]
  expect seen.status.bedtime == nine_hours(15 * hour)
}

test "a pet that has departed refuses a change, and its night stands still" {
  gone = with_bedtime([], 3651 * day)
  seen = visit(pufflet, gone.pet, acts_at(time(3651, 1), [:remove_bedtime]), time(3651, 1))
  expect events_from(seen, 0) == [(time(3651, 1), :refused(:remove_bedtime, :departed))]
  expect seen.status == gone.status and seen.status.bedtime == nine_hours(10 * hour)
}

test "the story of a bedtime" {
  seen = with_bedtime(acts_at(time(0, 23), [:remove_bedtime]), time(0, 23))
  expect diary_text(seen.diary) == """
       0d 00h00  You set my bedtime.
       0d 00h05  I hatched!
       0d 05h05  My tummy is rumbling.
       0d 09h05  I called and called, but nobody came.
       0d 10h00  I fell asleep.
       0d 11h00  You took away my bedtime.
       0d 11h00  I woke up.

    """
}
