// The naps and unanswered calls that fill most of a long absence.
//
// While a pet's needs stay the same, it goes to bed, wakes and calls at fixed intervals. So each of
// those moments is found by an addition, and its fatigue and waiting are only worked out at the
// end.

part of life

data Routine { tiring: Rate, resting: Rate, exhausted_at: Level, patience: Level, has_needs: Bool }
  where patience >= 1

// The parts of a life that its routine changes.
data Rhythm { is_asleep: Bool, fatigue: Level, waiting: Level }

// Follows the routine from one age to another, and adds its naps and calls to the diary. Also
// returns the number of unanswered calls.
inline fn Routine.follow(
  self,
  start: Rhythm,
  from: Age,
  until: Age,
  laid_at: Int,
  edit diary: List<Entry>,
) -> (Rhythm, Int) {
  require from < until, start.fatigue <= @exhausted_at, start.waiting < @patience
  require -from <= laid_at <= Int.max_value() - until

  claim 0 <= result.1 <= until
  claim beat_of(result.0, result.1) == @ticked(start, until - from)
  claim diary == old diary + @told(start, laid_at, from, until - from)

  // The pet is awake from this age on, and has this fatigue then.
  var morning: Age = from, fatigue: Level = start.fatigue
  if start.is_asleep {
    rest = @resting * (until - from)
    if rest < fatigue {
      proof stretch_asleep(self, start, laid_at, from, 0, until - from)
      return (Rhythm { ..start, fatigue: fatigue - rest }, 0)
    }

    morning = from + seconds_to_go(fatigue, @resting)
    proof stretch_asleep(self, start, laid_at, from, 0, morning - from)
    fatigue = 0
    note(edit diary, laid_at, morning, :woke)
  }

  // The next call is at this age, unless the pet sleeps first.
  var call = morning + pick(@has_needs, @patience - start.waiting, too_long), calls = 0
  if fatigue + @tiring * (until - morning) >= @exhausted_at {
    day = seconds_to_go(@exhausted_at, @tiring)
    night = seconds_to_go(@exhausted_at, @resting)
    var bedtime = morning + seconds_to_go(@exhausted_at - fatigue, @tiring)
    while bedtime <= until {
      invariant from <= morning <= until, morning < bedtime <= until + too_long
      invariant morning < call <= morning + too_long, 0 <= calls <= morning
      invariant @ticked(start, morning - from) == @awake(start, fatigue, call - morning, calls)
      invariant @has_needs or call >= too_long
      invariant bedtime == morning + 1
        or fatigue + @tiring * (bedtime - morning - 1) < @exhausted_at
      invariant bedtime >= too_long or fatigue + @tiring * (bedtime - morning) >= @exhausted_at
      invariant diary == old diary + @told(start, laid_at, from, morning - from)

      spec earlier_calls = calls
      spec by_morning = diary
      while call <= bedtime {
        invariant morning < call <= bedtime + too_long, 0 <= calls < call, calls <= bedtime
        invariant diary == by_morning + @calls_before(call, calls - earlier_calls, laid_at)

        note(edit diary, laid_at, call, :called_in_vain)
        call += @patience
        calls += 1
      }

      proof stretch_awake(
        self,
        start,
        laid_at,
        from,
        morning - from,
        bedtime - morning,
        calls - earlier_calls,
        @waited(start, call - bedtime),
      )
      note(edit diary, laid_at, bedtime, :fell_asleep)
      if bedtime + night > until {
        if until > bedtime {
          proof stretch_asleep(self, start, laid_at, from, bedtime - from, until - bedtime)
        }

        waiting = pick(@has_needs, @patience - (call - bedtime), start.waiting)
        fatigue = @exhausted_at - @resting * (until - bedtime)
        return (Rhythm { is_asleep: true, fatigue, waiting }, calls)
      }

      proof stretch_asleep(self, start, laid_at, from, bedtime - from, night)
      morning = bedtime + night
      fatigue = 0
      note(edit diary, laid_at, morning, :woke)
      call += night
      bedtime = morning + day
    }
  }

  prove until == morning or fatigue + @tiring * (until - morning) < @exhausted_at
  spec earlier_calls = calls
  spec by_morning = diary
  while call <= until {
    invariant diary == by_morning + @calls_before(call, calls - earlier_calls, laid_at)

    note(edit diary, laid_at, call, :called_in_vain)
    call += @patience
    calls += 1
  }

  waiting = pick(@has_needs, @patience - (call - until), start.waiting)
  proof stretch_awake(
    self,
    start,
    laid_at,
    from,
    morning - from,
    until - morning,
    calls - earlier_calls,
    waiting,
  )
  (Rhythm { is_asleep: false, fatigue: fatigue + @tiring * (until - morning), waiting }, calls)
}

inline fn note(edit diary: List<Entry>, laid_at: Int, age: Age, event: Event) {
  require -age <= laid_at <= Int.max_value() - age

  claim diary == old diary + stamped([event], laid_at, age)

  diary.push(Entry { at: laid_at + age, age, event })
}
