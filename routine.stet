// The naps and unanswered calls that fill most of a long absence.
//
// While a pet's needs stay the same, it goes to bed, wakes and calls at fixed intervals. So each of
// those moments is found by an addition, and its fatigue and waiting are only worked out at the
// end.

part of life

data Routine { tiring: Rate, resting: Rate, exhausted_at: Level, patience: Level, has_needs: Bool }
  where patience >= 1

// The parts of a life that its routine changes.
data Rhythm { is_asleep: Bool, fatigue: Level, waiting: Level }

// Follows the routine from one age to another, and passes each event to `note` with its age. Also
// returns the number of unanswered calls.
inline fn Routine.follow(
  self,
  start: Rhythm,
  from: Age,
  until: Age,
  note: fn(Age, Event),
) -> (Rhythm, Int) {
  require from < until, start.fatigue <= @exhausted_at, start.waiting < @patience

  claim beat_of(result.0, result.1) == @ticked(start, until - from)

  // The pet is awake from this age on, and has this fatigue then.
  var morning: Age = from, fatigue: Level = start.fatigue
  if start.is_asleep {
    rest = @resting * (until - from)
    if rest < fatigue {
      proof stretch_asleep(self, start, 0, until - from)
      return (Rhythm { ..start, fatigue: fatigue - rest }, 0)
    }

    morning = from + seconds_to_go(fatigue, @resting)
    proof stretch_asleep(self, start, 0, morning - from)
    fatigue = 0
    note(morning, :woke)
  }

  // The next call is at this age, unless the pet sleeps first.
  var call = morning + pick(@has_needs, @patience - start.waiting, too_long), calls = 0
  if fatigue + @tiring * (until - morning) >= @exhausted_at {
    day = seconds_to_go(@exhausted_at, @tiring)
    night = seconds_to_go(@exhausted_at, @resting)
    var bedtime = morning + seconds_to_go(@exhausted_at - fatigue, @tiring)
    while bedtime <= until {
      invariant from <= morning <= until, morning < bedtime <= until + too_long
      invariant morning < call <= morning + too_long, 0 <= calls <= morning
      invariant @ticked(start, morning - from) == @awake(start, fatigue, call - morning, calls)
      invariant @has_needs or call >= too_long
      invariant bedtime == morning + 1
        or fatigue + @tiring * (bedtime - morning - 1) < @exhausted_at
      invariant bedtime >= too_long or fatigue + @tiring * (bedtime - morning) >= @exhausted_at

      spec earlier_calls = calls
      while call <= bedtime {
        invariant morning < call <= bedtime + too_long, 0 <= calls < call, calls <= bedtime

        note(call, :called_in_vain)
        call += @patience
        calls += 1
      }

      proof stretch_awake(
        self,
        start,
        morning - from,
        bedtime - morning,
        calls - earlier_calls,
        @waited(start, call - bedtime),
      )
      note(bedtime, :fell_asleep)
      if bedtime + night > until {
        if until > bedtime {
          proof stretch_asleep(self, start, bedtime - from, until - bedtime)
        }

        waiting = pick(@has_needs, @patience - (call - bedtime), start.waiting)
        fatigue = @exhausted_at - @resting * (until - bedtime)
        return (Rhythm { is_asleep: true, fatigue, waiting }, calls)
      }

      proof stretch_asleep(self, start, bedtime - from, night)
      morning = bedtime + night
      fatigue = 0
      note(morning, :woke)
      call += night
      bedtime = morning + day
    }
  }

  prove until == morning or fatigue + @tiring * (until - morning) < @exhausted_at
  spec earlier_calls = calls
  while call <= until {
    note(call, :called_in_vain)
    call += @patience
    calls += 1
  }

  waiting = pick(@has_needs, @patience - (call - until), start.waiting)
  proof stretch_awake(self, start, morning - from, until - morning, calls - earlier_calls, waiting)
  (Rhythm { is_asleep: false, fatigue: fatigue + @tiring * (until - morning), waiting }, calls)
}
