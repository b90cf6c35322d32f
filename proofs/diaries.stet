// Why a leap writes the entries that ticking does.
//
// Until the last second of a steady span, nothing happens but its routine.

part of life

proof fn steady_second_has_its_routines_events(life: Life, species: Species, span: Age) {
  require life.can_leap(species), span >= 1, life.age + span <= species.lifespan
  require is_steady(life, species, span)

  spec routine = life.routine(species)
  spec last = life.ticked(species, span - 1)
  spec after = life.ticked(species, span)
  claim last.age == life.age + span - 1 and last.ticked(species, 1) == after
  claim routine_between(species, last, after)
    == routine.events(routine.ticked(life.rhythm(), span - 1))
  claim turns_between(species, last, after) == turns_between(species, life, after)

  ticks_add_up(life, species, span - 1, 1)
  if span > 1 {
    steady_span_is_ticks(life, species, span - 1)
    no_turn_yet(life, species, span)
  }

  prove last.routine(species) == routine
  one_second_has_its_routines_events(last, species, routine.ticked(life.rhythm(), span - 1).calls)
}

proof fn one_second_has_its_routines_events(life: Life, species: Species, calls: Int) {
  require life.can_leap(species), not life.has_departed(species)

  claim routine_between(species, life, life.ticked(species, 1))
    == life.routine(species).events(beat_of(life.rhythm(), calls))

  one_second_is_a_tick(life, species)
}

proof fn no_turn_yet(life: Life, species: Species, span: Age) {
  require life.can_leap(species), span >= 2, life.age + span <= species.lifespan
  require is_steady(life, species, span)

  spec last = life.ticked(species, span - 1)
  claim last.stage == life.stage and last.messes == life.messes and last.is_ill == life.is_ill
  claim last.is_hungry(species) == life.is_hungry(species)
  claim last.is_starving(species) == life.is_starving(species)

  steady_span_is_ticks(life, species, span - 1)
}

proof fn steady_span_tells_its_routine(life: Life, species: Species, laid_at: Int, span: Age) {
  require life.can_leap(species), span >= 1, life.age + span <= species.lifespan
  require is_steady(life, species, span)
  decreases span

  claim told(life, species, laid_at, span - 1)
    == life.routine(species).told(life.rhythm(), laid_at, life.age, span - 1)

  if span > 1 {
    steady_span_tells_its_routine(life, species, laid_at, span - 1)
    steady_second_has_its_routines_events(life, species, span - 1)
    no_turn_yet(life, species, span)
  }
}
