// The naps and unanswered calls that fill most of a long absence.
//
// While a pet's needs stay the same, it falls asleep, wakes and calls at fixed intervals. So each
// of those moments is found by an addition, and its fatigue and waiting are only worked out at the
// end.

part of life

data Routine { tiring: Rate, resting: Rate, exhausted_at: Level, patience: Level, has_needs: Bool }
  where patience >= 1

// The parts of a life that its routine changes.
data Rhythm { is_asleep: Bool, fatigue: Level, waiting: Level }

// Follows the routine from one age to another, and adds its naps and calls to the diary. Also
// returns the number of unanswered calls.
inline fn Routine.follow(
  self,
  start: Rhythm,
  from: Age,
  until: Age,
  laid_at: Int,
  edit diary: List<Entry>,
) -> (Rhythm, Int) {
  require from < until, start.fatigue <= @exhausted_at, start.waiting < @patience
  require -from <= laid_at <= Int.max_value() - until

  claim 0 <= result.1 <= until
  claim beat_of(result.0, result.1) == @ticked(start, until - from)
  claim diary == old diary + @told(start, laid_at, from, until - from)

  // The pet is awake from this age on, and has this fatigue then.
  var woke_at: Age = from, fatigue: Level = start.fatigue
  if start.is_asleep {
    rest = @resting * (until - from)
    if rest < fatigue {
      proof stretch_asleep(self, start, laid_at, from, 0, until - from)
      return (Rhythm { ..start, fatigue: fatigue - rest }, 0)
    }

    woke_at = from + seconds_to_go(fatigue, @resting)
    proof stretch_asleep(self, start, laid_at, from, 0, woke_at - from)
    fatigue = 0
    note(edit diary, laid_at, woke_at, :woke)
  }

  // The next call is at this age, unless the pet sleeps first.
  var call = woke_at + pick(@has_needs, @patience - start.waiting, too_long), calls = 0
  if fatigue + @tiring * (until - woke_at) >= @exhausted_at {
    time_awake = seconds_to_go(@exhausted_at, @tiring)
    nap_length = seconds_to_go(@exhausted_at, @resting)
    var nap_at = woke_at + seconds_to_go(@exhausted_at - fatigue, @tiring)
    while nap_at <= until {
      invariant from <= woke_at <= until, woke_at < nap_at <= until + too_long
      invariant woke_at < call <= woke_at + too_long, 0 <= calls <= woke_at
      invariant @ticked(start, woke_at - from) == @awake(start, fatigue, call - woke_at, calls)
      invariant @has_needs or call >= too_long
      invariant nap_at == woke_at + 1 or fatigue + @tiring * (nap_at - woke_at - 1) < @exhausted_at
      invariant nap_at >= too_long or fatigue + @tiring * (nap_at - woke_at) >= @exhausted_at
      invariant diary == old diary + @told(start, laid_at, from, woke_at - from)

      spec earlier_calls = calls
      spec diary_at_waking = diary
      while call <= nap_at {
        invariant woke_at < call <= nap_at + too_long, 0 <= calls < call, calls <= nap_at
        invariant diary == diary_at_waking + @calls_before(call, calls - earlier_calls, laid_at)

        note(edit diary, laid_at, call, :called_in_vain)
        call += @patience
        calls += 1
      }

      proof stretch_awake(
        self,
        start,
        laid_at,
        from,
        woke_at - from,
        nap_at - woke_at,
        calls - earlier_calls,
        @waited(start, call - nap_at),
      )
      note(edit diary, laid_at, nap_at, :fell_asleep)
      if nap_at + nap_length > until {
        if until > nap_at {
          proof stretch_asleep(self, start, laid_at, from, nap_at - from, until - nap_at)
        }

        waiting = pick(@has_needs, @patience - (call - nap_at), start.waiting)
        fatigue = @exhausted_at - @resting * (until - nap_at)
        return (Rhythm { is_asleep: true, fatigue, waiting }, calls)
      }

      proof stretch_asleep(self, start, laid_at, from, nap_at - from, nap_length)
      woke_at = nap_at + nap_length
      fatigue = 0
      note(edit diary, laid_at, woke_at, :woke)
      call += nap_length
      nap_at = woke_at + time_awake
    }
  }

  prove until == woke_at or fatigue + @tiring * (until - woke_at) < @exhausted_at
  spec earlier_calls = calls
  spec diary_at_waking = diary
  while call <= until {
    invariant diary == diary_at_waking + @calls_before(call, calls - earlier_calls, laid_at)

    note(edit diary, laid_at, call, :called_in_vain)
    call += @patience
    calls += 1
  }

  waiting = pick(@has_needs, @patience - (call - until), start.waiting)
  proof stretch_awake(
    self,
    start,
    laid_at,
    from,
    woke_at - from,
    until - woke_at,
    calls - earlier_calls,
    waiting,
  )
  (Rhythm { is_asleep: false, fatigue: fatigue + @tiring * (until - woke_at), waiting }, calls)
}

inline fn note(edit diary: List<Entry>, laid_at: Int, age: Age, event: Event) {
  require -age <= laid_at <= Int.max_value() - age

  claim diary == old diary + stamped([event], laid_at, age)

  diary.push(Entry { at: laid_at + age, age, event })
}
