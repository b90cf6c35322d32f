// Why a leap lands where ticking does.
//
// A span is steady if it has no turn before its last second. In a steady span the routine stays the
// same, and so do the speeds of the other meters, so the two can be moved separately.

part of life

spec fn is_steady(life: Life, species: Species, span: Int) -> Bool {
  if span <= 1 { return true }

  Species { appetite, health, .. } = species
  routine = life.routine(species)
  early = span - 1
  growth = life.growth + life.growth_rate(species) * early
  hunger = life.hunger + life.hunger_rate(species) * early
  has_no_nap = if life.is_asleep {
    routine.resting * early < life.fatigue
  } else {
    life.fatigue + routine.tiring * early < routine.exhausted_at
  }

  (life.stage == :adult or growth < life.full_size(species))
    and (life.is_hungry(species) or hunger < appetite.hungry_at)
    and (life.is_starving(species) or (hunger < appetite.starving_at and has_no_nap))
    and (not life.is_digesting or life.digestion + early < appetite.digestion_seconds)
    and (life.is_ill or life.germs + life.infection_rate(species) * early < health.ill_at)
}

// The life with only those meters moved that aren't part of its routine.
fn turned(life: Life, species: Species, span: Age) -> Life {
  var after = life
  _ = after.drift_to_turn(species, span)
  after
}

// The life after a steady span, at whose end its routine has reached `beat`.
spec fn landed(life: Life, species: Species, span: Age, beat: Beat) -> Life {
  if life.age + span > species.lifespan or not life.routine(species).allows(beat) { return life }
  if not beat.follows(life.rhythm()) { return life }

  mistakes = life.upbringing.mistakes + if life.stage == :adult { 0 } else { beat.calls }
  grace = if beat.calls > 0 { full_grace } else { life.grace + life.waiting }
  Life {
    ..turned(life, species, span),
    age: life.age + span,
    is_asleep: beat.is_asleep,
    fatigue: beat.fatigue,
    waiting: beat.waiting,
    grace: max(grace - beat.waiting, 0),
    upbringing: Upbringing { ..life.upbringing, mistakes: min(mistakes, 255) },
  }
}

proof fn one_second_is_a_tick(life: Life, species: Species) {
  require life.can_leap(species), not life.has_departed(species)

  spec beat = life.routine(species).tick(beat_of(life.rhythm(), 0))
  claim life.ticked(species, 1) == landed(life, species, 1, beat)
}

proof fn landings_add_up(life: Life, species: Species, span: Age, beat: Beat) {
  spec routine = life.routine(species)

  require life.can_leap(species), span >= 2, life.can_live(species, span)
  require is_steady(life, species, span), routine.allows(beat), beat.follows(life.rhythm())
  require life.is_starving(species) or beat.is_asleep == life.is_asleep

  spec before = landed(life, species, span - 1, beat)
  claim before.ticked(species, 1) == landed(life, species, span, routine.tick(beat))

  // A second before the end, the pet is still in the same condition.
  prove before.stage == life.stage and before.messes == life.messes
  prove before.is_ill == life.is_ill and before.is_digesting == life.is_digesting
  prove before.is_hungry(species) == life.is_hungry(species)
  prove before.is_starving(species) == life.is_starving(species)
  prove before.routine(species) == routine  // Its routine depends on nothing else.

  // So in the last second, its meters move at the same speeds.
  one_second_is_a_tick(before, species)
  prove turned(before, species, 1).hunger == turned(life, species, span).hunger
  prove turned(before, species, 1).growth == turned(life, species, span).growth
  prove turned(before, species, 1).germs == turned(life, species, span).germs
}

proof fn steady_span_is_ticks(life: Life, species: Species, span: Age) {
  require life.can_leap(species), span >= 1, life.can_live(species, span)
  require is_steady(life, species, span)
  decreases span

  spec routine = life.routine(species)
  claim life.ticked(species, span)
    == landed(life, species, span, routine.ticked(life.rhythm(), span))

  // This is by induction, from a span of one second.
  if span == 1 {
    one_second_is_a_tick(life, species)
  } else {
    steady_span_is_ticks(life, species, span - 1)
    if not life.is_starving(species) { no_nap_yet(routine, life.rhythm(), span - 1) }
    landings_add_up(life, species, span, routine.ticked(life.rhythm(), span - 1))
    ticks_add_up(life, species, span - 1, 1)
  }
}

proof fn no_nap_yet(routine: Routine, start: Rhythm, seconds: Int) {
  spec fatigue = if start.is_asleep {
    start.fatigue - routine.resting * seconds
  } else {
    start.fatigue + routine.tiring * seconds
  }

  require seconds >= 0, if start.is_asleep { fatigue > 0 } else { fatigue < routine.exhausted_at }
  decreases seconds

  claim routine.ticked(start, seconds).is_asleep == start.is_asleep
  claim routine.ticked(start, seconds).fatigue == fatigue

  if seconds > 0 { no_nap_yet(routine, start, seconds - 1) }
}

proof fn longest_steady_span_must_stop(life: Life, species: Species, span: Age) {
  require life.can_leap(species), span >= 1, life.can_live(species, span)
  require is_steady(life, species, span), not is_steady(life, species, span + 1)

  claim must_stop(species, life, life.ticked(species, span))

  steady_span_is_ticks(life, species, span)
  if span > 1 and not life.is_starving(species) {
    no_nap_yet(life.routine(species), life.rhythm(), span - 1)
  }
}
