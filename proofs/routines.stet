// Why following a routine lands where ticking through it does.
//
// A routine is a series of stretches asleep and awake, and each has a formula for where it ends.

part of life

// A rhythm, and how many calls have gone unanswered so far.
spec data Beat { is_asleep: Bool, fatigue: Int, waiting: Int, calls: Int }

spec fn beat_of(rhythm: Rhythm, calls: Int) -> Beat {
  Beat { is_asleep: rhythm.is_asleep, fatigue: rhythm.fatigue, waiting: rhythm.waiting, calls }
}

spec fn Routine.allows(self, beat: Beat) -> Bool {
  0 <= beat.fatigue <= @exhausted_at and 0 <= beat.waiting < @patience and beat.calls >= 0
}

spec fn Routine.tick(self, beat: Beat) -> Beat {
  if beat.is_asleep {
    rested = max(beat.fatigue - @resting, 0)
    return Beat { ..beat, is_asleep: rested > 0, fatigue: rested }
  }

  waiting = beat.waiting + Int(@has_needs)
  Beat {
    is_asleep: beat.fatigue + @tiring >= @exhausted_at,
    fatigue: min(beat.fatigue + @tiring, @exhausted_at),
    waiting: if waiting >= @patience { 0 } else { waiting },
    calls: beat.calls + Int(waiting >= @patience),
  }
}

spec fn Routine.ticked(self, start: Rhythm, seconds: Int) -> Beat {
  decreases max(seconds, 0)

  claim if @allows(beat_of(start, 0)) { @allows(result) }

  if seconds <= 0 { beat_of(start, 0) } else { @tick(@ticked(start, seconds - 1)) }
}

// A pet that's asleep after `done` seconds sleeps for some more, and may wake in the last of them.
proof fn stretch_asleep(routine: Routine, start: Rhythm, done: Int, seconds: Int) {
  spec first = routine.ticked(start, done)

  require done >= 0, seconds >= 1, first.is_asleep
  require seconds == 1 or routine.resting * (seconds - 1) < first.fatigue
  decreases seconds

  spec fatigue = max(first.fatigue - routine.resting * seconds, 0)
  claim routine.ticked(start, done + seconds) == Beat { ..first, is_asleep: fatigue > 0, fatigue }

  if seconds > 1 { stretch_asleep(routine, start, done, seconds - 1) }
}

// A pet that's awake after `done` seconds stays up for some more, and may fall asleep in the last
// of them. Its time in need comes to a number of `calls`, with `waiting` left over.
proof fn stretch_awake(
  routine: Routine,
  start: Rhythm,
  done: Int,
  seconds: Int,
  calls: Int,
  waiting: Int,
) {
  spec first = routine.ticked(start, done)

  require done >= 0, seconds >= 0, routine.allows(first), not first.is_asleep
  require seconds <= 1 or first.fatigue + routine.tiring * (seconds - 1) < routine.exhausted_at
  require 0 <= waiting < routine.patience
  require calls * routine.patience + waiting
    == first.waiting + if routine.has_needs { seconds } else { 0 }
  decreases seconds

  spec fatigue = first.fatigue + routine.tiring * seconds
  claim routine.ticked(start, done + seconds) == Beat {
    is_asleep: seconds > 0 and fatigue >= routine.exhausted_at,
    fatigue: min(fatigue, routine.exhausted_at),
    waiting,
    calls: first.calls + calls,
  }

  if seconds == 0 { return }
  if not routine.has_needs {
    stretch_awake(routine, start, done, seconds - 1, calls, waiting)
  } else if waiting > 0 {
    stretch_awake(routine, start, done, seconds - 1, calls, waiting - 1)
  } else {
    stretch_awake(routine, start, done, seconds - 1, calls - 1, routine.patience - 1)
  }
}

// The beat of a pet that's awake.
spec fn Routine.awake(self, start: Rhythm, fatigue: Int, to_call: Int, calls: Int) -> Beat {
  Beat { is_asleep: false, fatigue, waiting: @waited(start, to_call), calls }
}

// How long a pet has waited, if its next call is this many waking seconds away.
spec fn Routine.waited(self, start: Rhythm, to_call: Int) -> Int {
  if @has_needs { @patience - to_call } else { start.waiting }
}
