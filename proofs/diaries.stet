// Why leaps and jumps write the entries that ticking does.
//
// Until its last second, nothing happens in a quiet span, and only its routine in a steady one.

part of life

proof fn steady_second_has_its_routines_events(life: Life, species: Species, span: Age) {
  require life.can_leap(species), span >= 1, life.can_live(species, span)
  require is_steady(life, species, span)

  spec routine = life.routine(species)
  spec last = life.ticked(species, span - 1)
  spec after = life.ticked(species, span)
  claim last.age == life.age + span - 1 and last.ticked(species, 1) == after
  claim routine_between(species, last, after)
    == routine.events(routine.ticked(life.rhythm(), span - 1))
  claim turns_between(species, last, after) == turns_between(species, life, after)

  ticks_add_up(life, species, span - 1, 1)
  if span > 1 {
    steady_span_is_ticks(life, species, span - 1)
    no_turn_yet(life, species, span)
  }
}

proof fn no_turn_yet(life: Life, species: Species, span: Age) {
  require life.can_leap(species), span >= 2, life.can_live(species, span)
  require is_steady(life, species, span)

  spec last = life.ticked(species, span - 1)
  claim last.stage == life.stage and last.messes == life.messes and last.is_ill == life.is_ill
  claim last.is_hungry(species) == life.is_hungry(species)
  claim last.is_starving(species) == life.is_starving(species)

  steady_span_is_ticks(life, species, span - 1)
}

proof fn steady_span_tells_its_routine(life: Life, species: Species, laid_at: Int, span: Age) {
  require life.can_leap(species), span >= 1, life.can_live(species, span)
  require is_steady(life, species, span)
  decreases span

  claim told(life, species, laid_at, span - 1)
    == life.routine(species).told(life.rhythm(), laid_at, life.age, span - 1)

  if span > 1 {
    steady_span_tells_its_routine(life, species, laid_at, span - 1)
    steady_second_has_its_routines_events(life, species, span - 1)
    no_turn_yet(life, species, span)
  }
}

pub proof fn lowest_turn_is_first(turns: Turns) {
  require turns != 0

  claim listed(turns) == [Turn.all[turns.trailing_zeros()].event] + listed(turns & (turns - 1))
}

// The events that a jump finds by comparing its two ends.
pub spec fn changes(species: Species, before: Life, after: Life) -> [Event] {
  was_waiting = before.waiting > 0 or before.is_calling(species)
  turns_between(species, before, after)
    + only_if(was_waiting and after.waiting == 0, :called_in_vain)
    + only_if(after.is_asleep and not before.is_asleep, :fell_asleep)
    + only_if(before.is_asleep and not after.is_asleep, :woke)
}

spec fn is_uneventful(life: Life, species: Species, seconds: Int) -> Bool {
  decreases max(seconds, 0)

  seconds <= 0
    or (next_events(life, species).is_empty()
      and is_uneventful(life.ticked(species, 1), species, seconds - 1))
}

proof fn one_second_tells_its_changes(life: Life, species: Species) {
  require not life.has_departed(species)

  spec after = jumped_by(life, species, 1)
  claim next_events(life, species)
    == changes(species, life, after) + only_if(after.has_departed(species), :departed)
}

proof fn first_tick_changes_nothing(life: Life, species: Species, span: Age, after: Life) {
  require span >= 2, life.can_live(species, span), is_quiet(life, species, span)

  spec next = jumped_by(life, species, 1)
  claim changes(species, life, next).is_empty()
  claim changes(species, next, after) == changes(species, life, after)

  prove next == life.drifted(species, life.speeds(species), 1)
}

proof fn quiet_span_tells_its_end(life: Life, species: Species, span: Age) {
  require span >= 1, life.can_live(species, span), is_quiet(life, species, span)
  decreases span

  spec after = jumped_by(life, species, span)
  claim is_uneventful(life, species, span - 1)
  claim next_events(life.ticked(species, span - 1), species)
    == changes(species, life, after) + only_if(after.has_departed(species), :departed)

  one_second_tells_its_changes(life, species)
  if span >= 2 {
    first_tick_is_quiet(life, species, span)
    first_tick_changes_nothing(life, species, span, after)
    quiet_span_tells_its_end(jumped_by(life, species, 1), species, span - 1)
  }
}

pub proof fn nothing_is_told(life: Life, species: Species, laid_at: Int, seconds: Int) {
  require is_uneventful(life, species, seconds)
  decreases max(seconds, 0)

  claim told(life, species, laid_at, seconds).is_empty()

  if seconds > 0 {
    nothing_is_told(life.ticked(species, 1), species, laid_at, seconds - 1)
    told_adds_up(life, species, laid_at, 1, seconds - 1)
  }
}

pub proof fn told_adds_up(life: Life, species: Species, laid_at: Int, first: Int, second: Int) {
  require first >= 0, second >= 0
  decreases second

  claim told(life, species, laid_at, first + second)
    == told(life, species, laid_at, first)
      + told(life.ticked(species, first), species, laid_at, second)

  if second > 0 {
    told_adds_up(life, species, laid_at, first, second - 1)
    ticks_add_up(life, species, first, second - 1)
  }
}
