// The naps and unanswered calls that fill most of a long absence.
//
// While a pet's needs stay the same, it goes to bed, wakes and calls at fixed intervals. So each of
// those moments is found by an addition, and its fatigue and waiting are only worked out at the
// end.

part of life

data Routine { tiring: Rate, resting: Rate, exhausted_at: Level, patience: Level, has_needs: Bool }
  where patience >= 1

// The parts of a life that its routine changes.
data Rhythm { is_asleep: Bool, fatigue: Level, waiting: Level }

// Follows the routine from one age to another, and passes each event to `note` with its age. Also
// returns the number of unanswered calls.
inline fn Routine.follow(
  self,
  start: Rhythm,
  from: Age,
  until: Age,
  note: fn(Age, Event),
) -> (Rhythm, Int) {
  require from < until, start.fatigue <= @exhausted_at, start.waiting < @patience

  // The pet is awake from this age on, and has this fatigue then.
  var morning: Age = from, fatigue: Level = start.fatigue
  if start.is_asleep {
    rest = @resting * (until - from)
    if rest < fatigue { return (Rhythm { ..start, fatigue: fatigue - rest }, 0) }

    morning = from + seconds_to_go(fatigue, @resting)
    fatigue = 0
    note(morning, :woke)
  }

  // The next call is at this age, unless the pet sleeps first.
  var call = morning + pick(@has_needs, @patience - start.waiting, too_long), calls = 0
  if fatigue + @tiring * (until - morning) >= @exhausted_at {
    day = seconds_to_go(@exhausted_at, @tiring)
    night = seconds_to_go(@exhausted_at, @resting)
    var bedtime = morning + seconds_to_go(@exhausted_at - fatigue, @tiring)
    while bedtime <= until {
      invariant from <= morning <= until, morning < bedtime <= until + too_long
      invariant morning < call <= morning + too_long, 0 <= calls <= morning

      while call <= bedtime {
        invariant morning < call <= bedtime + too_long, 0 <= calls < call, calls <= bedtime

        note(call, :called_in_vain)
        call += @patience
        calls += 1
      }

      note(bedtime, :fell_asleep)
      if bedtime + night > until {
        waiting = pick(@has_needs, @patience - (call - bedtime), start.waiting)
        fatigue = @exhausted_at - @resting * (until - bedtime)
        return (Rhythm { is_asleep: true, fatigue, waiting }, calls)
      }

      morning = bedtime + night
      fatigue = 0
      note(morning, :woke)
      call += night
      bedtime = morning + day
    }
  }

  while call <= until {
    invariant morning < call <= until + too_long, 0 <= calls < call

    note(call, :called_in_vain)
    call += @patience
    calls += 1
  }

  waiting = pick(@has_needs, @patience - (call - until), start.waiting)
  (Rhythm { is_asleep: false, fatigue: fatigue + @tiring * (until - morning), waiting }, calls)
}
