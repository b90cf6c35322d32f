// Why a jump lands where ticking does.
//
// A span is quiet if no threshold, nightfall or morning comes before its last second. Ticking once
// into a quiet span changes no speed and sets off no reaction, and what's left of the span is quiet
// too.

part of life

spec fn is_quiet(life: Life, species: Species, span: Int) -> Bool {
  if span <= 1 { return true }

  speeds = life.speeds(species)
  early = span - 1
  if life.stage != :adult and life.growth + speeds.growth * early >= life.full_size(species) {
    return false
  }

  if life.stage == :egg { return true }

  if life.nights is some(nights) and nights.seconds_to_change(life.age) <= early { return false }

  appetite = species.appetite
  hunger = life.hunger + speeds.hunger * early
  to_sleep_change = if life.is_asleep {
    life.fatigue
  } else {
    species.sleep.exhausted_at - life.fatigue
  }

  ((life.is_asleep and life.is_night()) or speeds.fatigue * early < to_sleep_change)
    and (life.is_hungry(species) or hunger < appetite.hungry_at)
    and (life.is_starving(species) or hunger < appetite.starving_at)
    and (not life.is_digesting or life.digestion + early < appetite.digestion_seconds)
    and (life.is_ill or life.germs + speeds.infection * early < species.health.ill_at)
    and (life.is_night() or life.waiting + speeds.waiting * early < species.patience_seconds)
}

spec fn jumped_by(life: Life, species: Species, span: Age) -> Life {
  if life.age + span > species.lifespan { return life }
  life.drifted(species, life.speeds(species), span).reacted(species, life.is_night())
}

proof fn first_tick_is_quiet(life: Life, species: Species, span: Age) {
  require span >= 2, life.can_live(species, span), is_quiet(life, species, span)

  spec next = jumped_by(life, species, 1)
  claim next.age == life.age + 1
  claim is_quiet(next, species, span - 1)
  claim jumped_by(next, species, span - 1) == jumped_by(life, species, span)

  spec speeds = life.speeds(species)
  prove next == life.drifted(species, speeds, 1)
  prove next.speeds(species) == speeds
  prove next.drifted(species, speeds, span - 1) == life.drifted(species, speeds, span)
}

proof fn quiet_span_is_ticks(life: Life, species: Species, span: Age) {
  require span >= 1, life.can_live(species, span), is_quiet(life, species, span)
  decreases span

  claim life.ticked(species, span) == jumped_by(life, species, span)

  if span >= 2 {
    first_tick_is_quiet(life, species, span)
    quiet_span_is_ticks(jumped_by(life, species, 1), species, span - 1)
  }
}

pub proof fn ticks_add_up(life: Life, species: Species, first: Int, second: Int) {
  require first >= 0, second >= 0
  decreases first

  claim life.ticked(species, first).ticked(species, second) == life.ticked(species, first + second)
}
