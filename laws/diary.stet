// Laws about what a diary's reader learns. They don't say how a second's events are found, so they
// would catch a mistake in `told` too.

part of proved

// What somebody knows of a pet, from how it began and from its diary alone.
pub spec data Reading {
  stage: Stage,
  messes: Int,
  is_asleep: Bool,
  is_ill: Bool,
  has_departed: Bool,
  mistakes: Int,
  games: Int,
  grew_up_at: Int = -1,  // A call in the second that it grew up still counts as a mistake.
}

pub spec fn Reading.of(life: Life, species: Species) -> Reading {
  Reading {
    stage: life.stage,
    messes: life.messes,
    is_asleep: life.is_asleep,
    is_ill: life.is_ill,
    has_departed: life.is_departure_final or life.age >= species.lifespan,
    mistakes: life.upbringing.mistakes,
    games: life.upbringing.games,
  }
}

pub spec fn Reading.after(self, diary: [Entry]) -> Reading {
  last = diary.last() else return self
  @after(diary[..diary.size - 1]).learn(last.event, last.age)
}

spec fn Reading.learn(self, event: Event, age: Int) -> Reading {
  match event {
    :grew(stage) => Reading { ..self, stage, grew_up_at: age }
    :made_mess => Reading { ..self, messes: @messes + 1 }
    :accepted(:clean) => Reading { ..self, messes: 0 }
    :fell_ill => Reading { ..self, is_ill: true }
    :accepted(:medicine) => Reading { ..self, is_ill: false }
    :fell_asleep | :accepted(:tuck_in) => Reading { ..self, is_asleep: true }
    :woke | :accepted(:wake) => Reading { ..self, is_asleep: false }
    :departed => Reading { ..self, has_departed: true }
    :called_in_vain if @stage != :adult or age == @grew_up_at => {
      Reading { ..self, mistakes: min(@mistakes + 1, 255) }
    }
    :forgave => Reading { ..self, mistakes: @mistakes - 1 }
    :accepted(:play) if @stage != :adult => Reading { ..self, games: min(@games + 1, 255) }
    else => self
  }
}

pub spec fn Reading.is_true_of(self, life: Life, species: Species) -> Bool {
  self == Reading { ..Reading.of(life, species), grew_up_at: @grew_up_at }
    and @grew_up_at <= life.age
}

// The diary accounts for a pet's stage, messes, sleep, illness and departure, and for each mistake
// and game that its form is chosen by.
pub proof fn the_diary_explains_the_pet(species: Species, start: Pet, acts: [Act], now: Time) {
  require start.can_be_saved(species)

  spec seen = visit(species, start.pack(), acts, now)
  spec reading = Reading.of(start.life, species).after(seen.diary)
  claim reading.is_true_of(unpack(species, seen.pet).life, species)

  first = Reading.of(start.life, species)
  cared = after_acts(start, species, acts)
  acts_are_read(start, species, acts)
  a_wait_is_read(first, told_acts(start, species, acts), cared, species, now)
  ticked = told_acts(start, species, acts) + told_until(cared, species, now)
  readings_add_up(first, told_at_start(start, species), ticked)
  a_visit_is_saved(species, start, acts, now)

  // The reader already knows of an overdue departure, so only the rest of the diary matters.
  prove first.after(told_at_start(start, species)) == first
  prove seen.diary == told_at_start(start, species) + ticked
  prove reading == first.after(ticked)
}

// An egg refuses all care, so it mustn't ask for any. It's laid well and clean, and stays so
// through any number of visits.
pub proof fn an_egg_needs_nothing(species: Species, start: Pet, acts: [Act], now: Time) {
  require start.can_be_saved(species), not start.life.is_ill, start.life.messes == 0

  spec status = visit(species, start.pack(), acts, now).status
  claim if status.stage == :egg {
    not (status.is_hungry or status.is_starving or status.is_ill) and status.messes == 0
  }

  cared = after_acts(start, species, acts)
  pet.unpacking_undoes_packing(start, species)
  care_leaves_an_egg_alone(start, species, acts)
  an_egg_only_grows(cared.life, species, now - cared.clock)
}

// A pet that has become hungry or starving since it was last seen says so in its diary.
pub proof fn hunger_is_never_a_surprise(species: Species, start: Pet, acts: [Act], now: Time) {
  require start.can_be_saved(species)

  spec was = visit(species, start.pack(), [], start.clock).status
  spec seen = visit(species, start.pack(), acts, now)
  claim if seen.status.is_hungry and not was.is_hungry { tells(seen.diary, :got_hungry) }
  claim if seen.status.is_starving and not was.is_starving { tells(seen.diary, :began_starving) }

  pet.unpacking_undoes_packing(start, species)
  acts_tell_of_hunger(start, species, acts)
  a_wait_tells_of_hunger(after_acts(start, species, acts), species, now)
}

// Whether no entry is earlier than one above it, and all lie between two moments of a pet's life.
pub spec fn is_in_order(diary: [Entry], from: Pet, until: Pet) -> Bool {
  is_rising = every j in 0..diary.size {
    every i in 0..j { diary[i].at <= diary[j].at and diary[i].age <= diary[j].age }
  }

  is_rising and every entry in diary {
    from.clock <= entry.at <= until.clock and from.life.age <= entry.age <= until.life.age
  }
}

// This holds even if the acts are out of order, or the clock has been set back.
pub proof fn the_diary_is_in_order(species: Species, start: Pet, acts: [Act], now: Time) {
  require start.can_be_saved(species)

  spec seen = visit(species, start.pack(), acts, now)
  claim is_in_order(seen.diary, start, unpack(species, seen.pet))

  cared = after_acts(start, species, acts)
  end = ticked_until(cared, species, now)
  acts_are_in_order(start, species, acts)
  a_wait_is_in_order(cared, species, now)

  // The wait begins where the acts end, and an overdue departure comes before both.
  orders_add_up(told_acts(start, species, acts), told_until(cared, species, now), start, cared, end)
  ticked = told_acts(start, species, acts) + told_until(cared, species, now)
  orders_add_up(told_at_start(start, species), ticked, start, start, end)
  a_visit_is_saved(species, start, acts, now)
}

// Looking at a pet partway through an absence doesn't lose, repeat or move an entry.
pub proof fn a_look_only_splits_the_diary(species: Species, start: Pet, look: Time, now: Time) {
  require start.can_be_saved(species), start.clock <= look <= now

  spec first = visit(species, start.pack(), [], look)
  claim first.diary + visit(species, first.pet, [], now).diary
    == visit(species, start.pack(), [], now).diary

  told_adds_up(start.life, species, start.clock - start.life.age, look - start.clock, now - look)
  a_visit_is_saved(species, start, [], look)
}
