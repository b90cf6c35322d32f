// A pet's meters, and the jumps that move them.
//
// In each second, every meter moves at the speed that the pet's condition set when the second
// began, and then the pet reacts to any threshold that was reached. Its condition only changes at a
// threshold, so all the seconds up to the next one can be taken with one multiplication per meter.
//
// Nothing here knows the date. A life is measured from the moment that its egg was laid.

part leap, routine, proofs/diaries, proofs/jumps, proofs/leaps, proofs/routines

import ./bedtime { Nights }
import ./diary { Entry, Event, next_events, only_if, routine_between, stamped, told, turns_between }
import ./meter { Speed, fallen, pick, risen, seconds_to_cover, seconds_to_go, too_long }
import ./species { Age, Level, Rate, Species, Tally, Upbringing }

pub const max_messes = 3

// A call in vain can still be forgiven after exactly an hour, so the chance lasts a second more.
pub const full_grace = 3600 + 1

pub type Grace = Int where 0 <= it <= full_grace
pub type Messes = Int where 0 <= it <= max_messes
pub type Stage = egg | baby | child | adult

// The defaults are those of a new egg.
pub data Life {
  age: Age = 0,
  hunger: Level = 0,
  fatigue: Level = 0,
  digestion: Level = 0,
  germs: Level = 0,
  growth: Level = 0,
  waiting: Level = 0,  // Seconds of calling, since its needs were last met or its patience ran out.
  grace: Grace = 0,    // Seconds of calling until it's too late to forgive its latest call in vain.
  upbringing: Upbringing = Upbringing {},
  stage: Stage = :egg,
  messes: Messes = 0,
  is_asleep: Bool = false,
  is_digesting: Bool = false,
  is_ill: Bool = false,
  is_departure_final: Bool = false,  // It was saved as departed, so no lifespan brings it back.
  nights: Nights? = none,
}

pub fn Life.has_departed(self, species: Species) -> Bool {
  @is_departure_final or @age >= species.lifespan
}

// Whether the pet hasn't departed before the last of some more seconds.
pub fn Life.can_live(self, species: Species, seconds: Age) -> Bool {
  not @is_departure_final and @age + seconds <= species.lifespan
}

pub fn Life.is_hungry(self, species: Species) -> Bool { @feels(species.appetite.hungry_at) }
pub fn Life.is_starving(self, species: Species) -> Bool { @feels(species.appetite.starving_at) }

// An egg feels no hunger, even if the table's threshold is 0.
inline fn Life.feels(self, hunger: Level) -> Bool { @stage != :egg and @hunger >= hunger }

pub fn Life.has_needs(self, species: Species) -> Bool {
  @stage != :egg and (@is_hungry(species) or @is_ill or @messes > 0)
}

// Counts a hatched pet's needs with no branch, for code that can't predict them. A run of jumps
// can, so it's quicker with `has_needs`, which stops at the first.
pub inline fn Life.need_count(self, species: Species) -> Int {
  claim @stage == :egg or (result > 0) == @has_needs(species)

  Int(@is_hungry(species)) + Int(@is_ill) + @messes
}

pub fn Life.is_night(self) -> Bool { @nights is some(nights) and nights.covers(@age) }

pub fn Life.is_calling(self, species: Species) -> Bool {
  @has_needs(species) and not @is_asleep and not @is_night()
}

// Returns the count of mistakes after one more call in vain. An adult's upbringing is over.
fn Life.mistakes_after_call(self) -> Tally {
  if @stage == :adult { @upbringing.mistakes } else { min(@upbringing.mistakes + 1, 255) }
}

// Whether its latest call in vain can still be taken off the count. An adult's upbringing is over,
// and a count of 255 may stand for more.
pub fn Life.can_forgive(self) -> Bool {
  @stage != :adult and @grace > 0 and 0 < @upbringing.mistakes < 255
}

// Jumps to the next threshold or the end of the lifespan, or by `most` seconds if that's sooner.
pub fn Life.jumped(self, species: Species, most: Int) -> Life {
  require most >= 1, not @has_departed(species)

  claim @age < result.age <= min(@age + most, species.lifespan)
  claim result == @ticked(species, result.age - @age)

  // Nothing happens before its last second, whose events can be seen by comparing its two ends.
  claim is_uneventful(self, species, result.age - @age - 1)
  claim next_events(@ticked(species, result.age - @age - 1), species)
    == changes(species, self, result) + only_if(result.has_departed(species), :departed)

  speeds = @speeds(species)
  span = @seconds_to_threshold(species, speeds, min(most, species.lifespan - @age))
  proof quiet_span_is_ticks(self, species, span)
  proof quiet_span_tells_its_end(self, species, span)
  @drifted(species, speeds, span).reacted(species, @is_night())
}

// The life after some seconds, taken one at a time with no search for thresholds.
pub spec fn Life.ticked(self, species: Species, seconds: Int) -> Life {
  decreases max(seconds, 0)

  claim result.age
    == if @is_departure_final { @age } else { max(@age, min(@age + seconds, species.lifespan)) }
  claim result.is_departure_final == @is_departure_final

  if seconds <= 0 or @has_departed(species) { return self }
  @drifted(species, @speeds(species), 1).reacted(species, @is_night()).ticked(species, seconds - 1)
}

// How fast each meter moves. Fatigue falls while the pet is asleep, and rises while it's awake.
data Speeds {
  hunger: Speed = 0,
  fatigue: Speed = 0,
  digestion: Speed = 0,
  infection: Speed = 0,  // Germs rise at this speed.
  recovery: Speed = 0,   // Germs fall at this speed, which is 0 unless the infection's is.
  growth: Speed = 0,
  waiting: Speed = 0,
}

// This is where the meters interlock.
fn Life.speeds(self, species: Species) -> Speeds {
  Species { appetite, sleep, health, growth, .. } = species
  if @stage == :egg { return Speeds { growth: growth.thriving_rate } }

  is_starving = @is_starving(species)
  tiring = if @is_ill { sleep.ill_tiring_rate } else { sleep.tiring_rate }
  resting = if is_starving { sleep.starving_resting_rate } else { sleep.resting_rate }
  infection = @messes * health.rate_per_mess + if is_starving { health.starving_rate } else { 0 }
  recovery = if @is_asleep { health.asleep_recovery_rate } else { health.awake_recovery_rate }
  is_recovering = @messes == 0 and not is_starving and not @is_ill
  growing = if is_starving or @is_ill { growth.ailing_rate } else { growth.thriving_rate }
  Speeds {
    hunger: if @is_asleep { appetite.asleep_rate } else { appetite.awake_rate },
    fatigue: if @is_asleep { resting } else { tiring },
    digestion: Int(@is_digesting),
    infection: if @is_ill { 0 } else { infection },
    recovery: if is_recovering { recovery } else { 0 },
    growth: if @stage == :adult { 0 } else { growing },
    waiting: Int(@is_calling(species)),
  }
}

// Returns the growth at which the pet leaves its stage.
fn Life.full_size(self, species: Species) -> Level {
  match @stage {
    :egg => species.growth.egg_size
    :baby => species.growth.baby_size
    :child | :adult => species.growth.child_size
  }
}

// Returns the seconds until any meter reaches a threshold, or `most` if that's sooner. For a pet
// that has hatched, each nightfall and morning is a threshold too.
fn Life.seconds_to_threshold(self, species: Species, speeds: Speeds, most: Age) -> Age {
  require most >= 1

  claim 1 <= result <= most
  claim if speeds == @speeds(species) { is_quiet(self, species, result) }

  Species { appetite, sleep, health, .. } = species
  var span = most
  if @stage != :adult {
    span = seconds_to_cover(@full_size(species) - @growth, speeds.growth, span)
  }

  if @stage == :egg { return span }

  if @nights is some(nights) { span = min(span, nights.seconds_to_change(@age)) }

  is_night = @is_night()
  if not (@is_asleep and is_night) {
    to_sleep_change = if @is_asleep { @fatigue } else { sleep.exhausted_at - @fatigue }
    span = seconds_to_cover(to_sleep_change, speeds.fatigue, span)
  }

  if not @is_starving(species) {
    threshold = if @is_hungry(species) { appetite.starving_at } else { appetite.hungry_at }
    span = seconds_to_cover(threshold - @hunger, speeds.hunger, span)
  }

  if @is_digesting {
    span = seconds_to_cover(appetite.digestion_seconds - @digestion, speeds.digestion, span)
  }

  if not @is_ill {
    span = seconds_to_cover(health.ill_at - @germs, speeds.infection, span)
  }

  if is_night { return span }
  seconds_to_cover(species.patience_seconds - @waiting, speeds.waiting, span)
}

// Moves every meter through some seconds in which its speed doesn't change.
fn Life.drifted(self, species: Species, speeds: Speeds, seconds: Age) -> Life {
  require @age + seconds <= species.lifespan

  Species { appetite, sleep, health, .. } = species
  Life {
    ..self,
    age: @age + seconds,
    hunger: risen(@hunger, speeds.hunger, seconds, appetite.starving_at),
    fatigue: if @is_asleep {
      fallen(@fatigue, speeds.fatigue, seconds)
    } else {
      risen(@fatigue, speeds.fatigue, seconds, sleep.exhausted_at)
    },
    digestion: risen(@digestion, speeds.digestion, seconds, appetite.digestion_seconds),
    germs: if speeds.recovery > 0 {
      fallen(@germs, speeds.recovery, seconds)
    } else {
      risen(@germs, speeds.infection, seconds, health.ill_at)
    },
    growth: risen(@growth, speeds.growth, seconds, @full_size(species)),
    waiting: risen(@waiting, speeds.waiting, seconds, species.patience_seconds),
    grace: fallen(@grace, speeds.waiting, seconds),
  }
}

// Reacts to every threshold that has been reached. The reactions are all decided from the meters as
// they stand, so it doesn't matter which of two comes first when they fall in the same second.
// `was_night` says whether that second began at night.
fn Life.reacted(self, species: Species, was_night: Bool) -> Life {
  var life = self
  if @stage != :adult and @growth >= @full_size(species) {
    life.stage = next_stage(@stage)
    life.growth = 0
  }

  if @stage == :egg {
    if life.stage != :egg and @is_night() { life.is_asleep = true }
    return life
  }

  life.is_asleep = @sleeps_next(species, was_night)
  if @germs >= species.health.ill_at { life.is_ill = true }
  if not was_night and @waiting >= species.patience_seconds {
    life.waiting = 0
    life.grace = full_grace
    life.upbringing.mistakes = @mistakes_after_call()
  }

  if @is_digesting and @digestion >= species.appetite.digestion_seconds {
    life.is_digesting = false
    life.digestion = 0
    if @messes < max_messes { life.messes += 1 }
  }

  life
}

// Whether a hatched pet is asleep after the second that has just ended.
fn Life.sleeps_next(self, species: Species, was_night: Bool) -> Bool {
  if @is_night() and not was_night { return true }
  if not @is_asleep { return @fatigue >= species.sleep.exhausted_at }
  if was_night { @is_night() } else { @fatigue > 0 }
}

table next_stage(stage: Stage) -> Stage {
  :egg             => :baby
  :baby            => :child
  :child or :adult => :adult
}
