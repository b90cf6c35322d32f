// Why following a routine lands where ticking through it does, and writes the same entries.
//
// A routine is a series of stretches asleep and awake, and each has a formula for where it ends.

part of life

// A rhythm, and how many calls have gone unanswered so far.
spec data Beat { is_asleep: Bool, fatigue: Int, waiting: Int, calls: Int }

spec fn beat_of(rhythm: Rhythm, calls: Int) -> Beat {
  Beat { is_asleep: rhythm.is_asleep, fatigue: rhythm.fatigue, waiting: rhythm.waiting, calls }
}

spec fn Routine.allows(self, beat: Beat) -> Bool {
  0 <= beat.fatigue <= @exhausted_at and 0 <= beat.waiting < @patience and beat.calls >= 0
}

// Without care, a wait only gets shorter at a call.
spec fn Beat.follows(self, start: Rhythm) -> Bool { @calls > 0 or @waiting >= start.waiting }

spec fn Routine.tick(self, beat: Beat) -> Beat {
  if beat.is_asleep {
    rested = max(beat.fatigue - @resting, 0)
    return Beat { ..beat, is_asleep: rested > 0, fatigue: rested }
  }

  waiting = beat.waiting + Int(@has_needs)
  Beat {
    is_asleep: beat.fatigue + @tiring >= @exhausted_at,
    fatigue: min(beat.fatigue + @tiring, @exhausted_at),
    waiting: if waiting >= @patience { 0 } else { waiting },
    calls: beat.calls + Int(waiting >= @patience),
  }
}

spec fn Routine.ticked(self, start: Rhythm, seconds: Int) -> Beat {
  decreases max(seconds, 0)

  claim if @allows(beat_of(start, 0)) { @allows(result) and result.follows(start) }

  if seconds <= 0 { beat_of(start, 0) } else { @tick(@ticked(start, seconds - 1)) }
}

// The call and the nap that a second ends with, if it has them.
spec fn Routine.events(self, beat: Beat) -> [Event] {
  next = @tick(beat)
  only_if(next.calls > beat.calls, :called_in_vain)
    + only_if(next.is_asleep and not beat.is_asleep, :fell_asleep)
    + only_if(beat.is_asleep and not next.is_asleep, :woke)
}

// The entries of some seconds of a routine that starts at the age `from`.
spec fn Routine.told(self, start: Rhythm, laid_at: Int, from: Int, seconds: Int) -> [Entry] {
  decreases max(seconds, 0)

  if seconds <= 0 { return [] }
  @told(start, laid_at, from, seconds - 1)
    + stamped(@events(@ticked(start, seconds - 1)), laid_at, from + seconds)
}

// The entries for a run of calls, after which the next is due at the age `next`.
spec fn Routine.calls_before(self, next: Int, count: Int, laid_at: Int) -> [Entry] {
  decreases max(count, 0)

  if count <= 0 { return [] }
  last = next - @patience
  @calls_before(last, count - 1, laid_at) + stamped([:called_in_vain], laid_at, last)
}

// A pet that's asleep after `done` seconds sleeps for some more, and may wake in the last of them.
proof fn stretch_asleep(
  routine: Routine,
  start: Rhythm,
  laid_at: Int,
  from: Int,
  done: Int,
  seconds: Int,
) {
  spec first = routine.ticked(start, done)

  require done >= 0, seconds >= 1, first.is_asleep
  require seconds == 1 or routine.resting * (seconds - 1) < first.fatigue
  decreases seconds

  spec fatigue = max(first.fatigue - routine.resting * seconds, 0)
  claim routine.ticked(start, done + seconds) == Beat { ..first, is_asleep: fatigue > 0, fatigue }
  claim routine.told(start, laid_at, from, done + seconds)
    == routine.told(start, laid_at, from, done)
      + if fatigue == 0 { stamped([:woke], laid_at, from + done + seconds) } else { [] }

  if seconds > 1 {
    stretch_asleep(routine, start, laid_at, from, done, seconds - 1)
  }
}

// A pet that's awake after `done` seconds stays up for some more, and may fall asleep in the last
// of them. Its time in need comes to a number of `calls`, with `waiting` left over.
proof fn stretch_awake(
  routine: Routine,
  start: Rhythm,
  laid_at: Int,
  from: Int,
  done: Int,
  seconds: Int,
  calls: Int,
  waiting: Int,
) {
  spec first = routine.ticked(start, done)

  require done >= 0, seconds >= 0, routine.allows(first), not first.is_asleep
  require seconds <= 1 or first.fatigue + routine.tiring * (seconds - 1) < routine.exhausted_at
  require 0 <= waiting < routine.patience
  require calls * routine.patience + waiting
    == first.waiting + if routine.has_needs { seconds } else { 0 }
  decreases seconds

  spec fatigue = first.fatigue + routine.tiring * seconds
  spec falls_asleep = seconds > 0 and fatigue >= routine.exhausted_at
  spec end = from + done + seconds
  claim routine.ticked(start, done + seconds) == Beat {
    is_asleep: falls_asleep,
    fatigue: min(fatigue, routine.exhausted_at),
    waiting,
    calls: first.calls + calls,
  }

  claim routine.told(start, laid_at, from, done + seconds)
    == routine.told(start, laid_at, from, done)
      + routine.calls_before(end + routine.patience - waiting, calls, laid_at)
      + if falls_asleep { stamped([:fell_asleep], laid_at, end) } else { [] }

  if seconds == 0 { return }
  if not routine.has_needs {
    stretch_awake(routine, start, laid_at, from, done, seconds - 1, calls, waiting)
  } else if waiting > 0 {
    stretch_awake(routine, start, laid_at, from, done, seconds - 1, calls, waiting - 1)
  } else {
    stretch_awake(routine, start, laid_at, from, done, seconds - 1, calls - 1, routine.patience - 1)
  }
}

// The beat of a pet that's awake.
spec fn Routine.awake(self, start: Rhythm, fatigue: Int, to_call: Int, calls: Int) -> Beat {
  Beat { is_asleep: false, fatigue, waiting: @waited(start, to_call), calls }
}

// How long a pet has waited, if its next call is this many waking seconds away.
spec fn Routine.waited(self, start: Rhythm, to_call: Int) -> Int {
  if @has_needs { @patience - to_call } else { start.waiting }
}
