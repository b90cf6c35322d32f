// Laws about a clock that's behind, reset or too far ahead.

part of proved

// The first visit with a new table or an old save may settle a form or a departure. That's all that
// it changes, and a pet that the table has laid or visited has nothing left to settle.
pub proof fn an_earlier_time_changes_no_byte(species: Species, start: Pet, now: Time) {
  require start.can_be_saved(species), now <= start.clock

  claim visit(species, start.pack(), [], now).pet == start.settled_by(species).pack()

  pet.unpacking_undoes_packing(start, species)
}

pub proof fn nothing_is_left_to_settle(species: Species, start: Pet, acts: [Act], now: Time) {
  require start.can_be_saved(species)

  spec egg = unpack(species, lay_egg(species, now))
  spec visited = unpack(species, visit(species, start.pack(), acts, now).pet)
  claim egg.settled_by(species) == egg and visited.settled_by(species) == visited

  a_visit_is_saved(species, start, acts, now)
  settling_twice_is_settling_once(after_visit(start, species, acts, now), species)
}

pub proof fn a_reset_changes_only_the_clock(species: Species, start: Pet, now: Time) {
  require start.can_be_saved(species)

  claim reset_clock(species, start.pack(), now) == Pet { ..start, clock: now }.pack()

  pet.unpacking_undoes_packing(start, species)
}

// Whatever its times are, and in whatever order, a visit with a limit moves neither the pet's clock
// nor its age by more than that.
pub proof fn no_visit_passes_its_limit(
  species: Species,
  start: Pet,
  acts: [Act],
  now: Time,
  limit: Limit,
) {
  require start.can_be_saved(species)

  // `visit` returns for any such pet, short of running out of memory.
  claim if visit(species, start.pack(), acts, now) returns _
      and visit_within(species, start.pack(), acts, now, limit) returns seen {
    unpack(species, seen.pet).clock <= start.clock + limit
      and unpack(species, seen.pet).life.age <= start.life.age + limit
      and seen.status.age <= start.life.age + limit
  }

  a_visit_is_saved(species, start, acts, now)
  if acts.all(act => act.at <= start.clock + limit) {
    acts_stop_by(start, species, acts, start.clock + limit)
  }
}
