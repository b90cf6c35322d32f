// A leap is a jump that doesn't stop for calls, or for naps while the pet is starving, since
// nothing but its routine depends on those. It stops at a turn, which is any other threshold.

part of life

// The turns that a diary tells of, in the order that it lists them within a second.
pub table Turn   | event: Event {
  grew_to_child  | :grew(:child)
  grew_up        | :grew(:adult)
  got_hungry     | :got_hungry
  began_starving | :began_starving
  made_mess      | :made_mess
  fell_ill       | :fell_ill
}

// A set of turns, with a bit for each.
pub type Turns = u8 where it < 1 << Turn.all.size

inline fn Turn.bit(self) -> Int { 1 << Int(self) }

// The events in a set of turns, from its lowest bit.
pub spec fn listed(turns: Turns) -> [Event] {
  only_if(turns % 2 == 1, Turn.all[0].event)
    + only_if(turns / 2 % 2 == 1, Turn.all[1].event)
    + only_if(turns / 4 % 2 == 1, Turn.all[2].event)
    + only_if(turns / 8 % 2 == 1, Turn.all[3].event)
    + only_if(turns / 16 % 2 == 1, Turn.all[4].event)
    + only_if(turns / 32 == 1, Turn.all[5].event)
}

// An egg has no routine, and a bedtime breaks one up twice a day. A meter is only past its limit
// after a change to the table.
pub fn Life.can_leap(self, species: Species) -> Bool {
  @stage != :egg
    and @nights is none
    and @waiting < species.patience_seconds
    and @fatigue <= species.sleep.exhausted_at
}

// Leaps to the next turn, or by `most` seconds if that's sooner. It adds each nap and call on the
// way to the diary, and returns the turns of its last second.
pub inline fn Life.leap(
  edit self,
  species: Species,
  most: Age,
  laid_at: Int,
  edit diary: List<Entry>,
) -> Turns {
  require most >= 1, @can_live(species, most), @can_leap(species)
  require -@age <= laid_at <= Int.max_value() - (@age + most)

  claim old @age < @age <= old @age + most
  claim self == (old self).ticked(species, @age - old @age)

  // It only stops short for a reason.
  claim @age == old @age + most or must_stop(species, old self, self)

  // The diary gets all of ticking's entries, apart from the last second's turns and departure.
  claim {
    early = @age - old @age - 1
    last = (old self).ticked(species, early)
    ending = stamped(routine_between(species, last, self), laid_at, @age)
    diary == old diary + told(old self, species, laid_at, early) + ending
      and listed(result) == turns_between(species, last, self)
  }

  routine = @routine(species)
  start = @rhythm()
  was_adult = @stage == :adult
  span = @seconds_to_turn(species, routine, most)
  proof steady_span_is_ticks(self, species, span)
  proof steady_span_tells_its_routine(self, species, laid_at, span)
  proof steady_second_has_its_routines_events(self, species, span)
  proof if span < most { longest_steady_span_must_stop(self, species, span) }
  turns = @drift_to_turn(species, span)

  (rhythm, calls) = routine.follow(start, @age, @age + span, laid_at, edit diary)

  // Grace falls as waiting rises, and both start again at each call.
  @grace = max(pick(calls > 0, full_grace, @grace + @waiting) - rhythm.waiting, 0)
  (@is_asleep, @fatigue, @waiting) = (rhythm.is_asleep, rhythm.fatigue, rhythm.waiting)
  @age += span
  if not was_adult {
    @upbringing.mistakes = min(@upbringing.mistakes + calls, 255)
  }

  turns
}

// Whether a meter's speed may have changed between two moments, so that a leap has to end. Germs
// are only at the limit of a pet that's well if the limit is 0, or after a change to the table.
spec fn must_stop(species: Species, before: Life, after: Life) -> Bool {
  after.stage != before.stage
    or after.is_hungry(species) != before.is_hungry(species)
    or after.is_starving(species) != before.is_starving(species)
    or after.is_digesting != before.is_digesting
    or (not before.is_ill and max(before.germs, after.germs) >= species.health.ill_at)
    or (not before.is_starving(species) and after.is_asleep != before.is_asleep)
}

inline fn Life.routine(self, species: Species) -> Routine {
  sleep = species.sleep
  Routine {
    tiring: pick(@is_ill, sleep.ill_tiring_rate, sleep.tiring_rate),
    resting: pick(@is_starving(species), sleep.starving_resting_rate, sleep.resting_rate),
    exhausted_at: sleep.exhausted_at,
    patience: species.patience_seconds,
    has_needs: @need_count(species) > 0,
  }
}

inline fn Life.rhythm(self) -> Rhythm {
  Rhythm { is_asleep: @is_asleep, fatigue: @fatigue, waiting: @waiting }
}

// Returns the seconds until the next turn, or `most` if that's sooner.
inline fn Life.seconds_to_turn(self, species: Species, routine: Routine, most: Age) -> Age {
  require most >= 1

  claim 1 <= result <= most
  claim if routine == @routine(species) { is_steady(self, species, result) }
  claim if routine == @routine(species) and result < most {
    not is_steady(self, species, result + 1)
  }

  appetite = species.appetite
  var span = min(most, pick(@is_digesting, max(appetite.digestion_seconds - @digestion, 1), most))
  if @stage != :adult {
    span = seconds_to_cover(@full_size(species) - @growth, @growth_rate(species), span)
  }

  if not @is_starving(species) {
    to_change = pick(@is_asleep, @fatigue, routine.exhausted_at - @fatigue)
    span = seconds_to_cover(to_change, pick(@is_asleep, routine.resting, routine.tiring), span)
    threshold = pick(@is_hungry(species), appetite.starving_at, appetite.hungry_at)
    span = seconds_to_cover(threshold - @hunger, @hunger_rate(species), span)
  }

  if not @is_ill {
    span = seconds_to_cover(species.health.ill_at - @germs, @infection_rate(species), span)
  }

  span
}

// Moves the meters that aren't part of the routine, through seconds that have no turn before the
// last one. Returns that second's turns.
inline fn Life.drift_to_turn(edit self, species: Species, seconds: Age) -> Turns {
  claim if old @stage != :egg { listed(result) == turns_between(species, old self, self) }

  Species { appetite, health, .. } = species
  was_hungry = @is_hungry(species)
  was_starving = @is_starving(species)
  var turns = 0
  if @stage != :adult {
    @growth = risen(@growth, @growth_rate(species), seconds, @full_size(species))
    if @growth >= @full_size(species) {
      turns = pick(@stage == :child, Turn.grew_up.bit(), Turn.grew_to_child.bit())
      @stage = next_stage(@stage)
      @growth = 0
    }
  }

  if not @is_ill {
    recovery = pick(@is_asleep, health.asleep_recovery_rate, health.awake_recovery_rate)
    infected = risen(@germs, @infection_rate(species), seconds, health.ill_at)
    @germs = pick(@messes + Int(was_starving) == 0, fallen(@germs, recovery, seconds), infected)
    @is_ill = @germs >= health.ill_at
    turns += Turn.fell_ill.bit() * Int(@is_ill)
  }

  @hunger = risen(@hunger, @hunger_rate(species), seconds, appetite.starving_at)
  turns += Turn.got_hungry.bit() * (Int(@is_hungry(species)) - Int(was_hungry))
  turns += Turn.began_starving.bit() * (Int(@is_starving(species)) - Int(was_starving))

  digestion = @digestion + pick(@is_digesting, seconds, 0)
  if pick(@is_digesting, digestion, -1) < appetite.digestion_seconds {
    @digestion = digestion
  } else {
    turns += Turn.made_mess.bit() * Int(@messes < max_messes)
    @messes = min(@messes + 1, max_messes)
    @is_digesting = false
    @digestion = 0
  }

  Turns(turns)
}

inline fn Life.hunger_rate(self, species: Species) -> Rate {
  pick(@is_asleep, species.appetite.asleep_rate, species.appetite.awake_rate)
}

inline fn Life.infection_rate(self, species: Species) -> Speed {
  health = species.health
  @messes * health.rate_per_mess + pick(@is_starving(species), health.starving_rate, 0)
}

inline fn Life.growth_rate(self, species: Species) -> Rate {
  growth = species.growth
  pick(@is_starving(species) | @is_ill, growth.ailing_rate, growth.thriving_rate)
}
