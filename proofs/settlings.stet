// Why settling a pet changes nothing under its own table, and why a departure is told once.

part of proved

spec fn after_visit(start: Pet, species: Species, acts: [Act], now: Time) -> Pet {
  ticked_until(after_acts(start, species, acts), species, now)
}

// Only settling changes what's on record, and only the clock moves for a pet that has departed.
proof fn acts_keep_the_record(start: Pet, species: Species, acts: [Act]) {
  spec end = after_acts(start, species, acts)
  claim end == Pet { ..start, clock: end.clock, life: end.life }
  claim end.life.is_departure_final == start.life.is_departure_final
  claim if start.life.has_departed(species) {
    end.life == start.life and is_silent(told_acts(start, species, acts))
  }

  if acts.size > 0 { acts_keep_the_record(start, species, acts[..acts.size - 1]) }
}

proof fn settling_twice_is_settling_once(start: Pet, species: Species) {
  spec settled = start.settled_by(species)
  claim if start.life.stage == :adult { settled.form_in(species) == start.form_in(species) }
  claim settled.settled_by(species) == settled
}

// What every law needs to know of the pet that a visit saves.
proof fn a_visit_is_saved(species: Species, start: Pet, acts: [Act], now: Time) {
  require start.can_be_saved(species)

  spec end = after_visit(start, species, acts, now)
  spec saved = end.settled_by(species)
  claim unpack(species, start.pack()) == start
  claim end.can_be_saved(species) and saved.can_be_saved(species)
  claim unpack(species, saved.pack()) == saved
  claim end.form_tag == start.form_tag
  claim if start.life.stage == :adult {
    end.life.stage == :adult and end.life.upbringing == start.life.upbringing
  }

  cared = after_acts(start, species, acts)
  only_care_helps(start, species, acts)
  acts_keep_the_record(start, species, acts)
  time_only_moves_on(cared.life, species, now - cared.clock)
  pet.unpacking_undoes_packing(start, species)

  // Ticking and settling leave a pet that can be saved, so it comes back whole.
  pet.unpacking_undoes_packing(saved, species)
}

proof fn a_status_is_of_the_saved_pet(species: Species, start: Pet, acts: [Act], now: Time) {
  require start.can_be_saved(species)

  spec seen = visit(species, start.pack(), acts, now)
  spec saved = after_visit(start, species, acts, now).settled_by(species)
  claim seen.pet == saved.pack()
  claim seen.status.describes(saved.life, species, saved.form_in(species))

  a_visit_is_saved(species, start, acts, now)
}

// A pet that's settled partway ends up as it would have anyway.
proof fn settling_is_absorbed(species: Species, start: Pet, acts: [Act], now: Time) {
  require start.can_be_saved(species)

  spec settled = start.settled_by(species)
  spec split = after_visit(settled, species, acts, now)
  spec whole = after_visit(start, species, acts, now)
  claim split.settled_by(species) == whole.settled_by(species)

  settling_twice_is_settling_once(start, species)
  a_visit_is_saved(species, start, acts, now)
  acts_keep_the_record(start, species, acts)
  acts_keep_the_record(settled, species, acts)
  clocks_agree(species, start, settled, acts)
  if not start.life.has_departed(species) { delay_is_kept(species, start, settled, acts, acts) }
}

proof fn clocks_agree(species: Species, one: Pet, other: Pet, acts: [Act]) {
  require one.clock == other.clock

  claim after_acts(one, species, acts).clock == after_acts(other, species, acts).clock

  if acts.size > 0 { clocks_agree(species, one, other, acts[..acts.size - 1]) }
}

spec fn tells_of_departure(diary: [Entry], species: Species, before: Life, after: Life) -> Bool {
  departures(diary) == Int(after.has_departed(species)) - Int(before.has_departed(species))
}

proof fn a_second_tells_of_departure(life: Life, species: Species, laid_at: Int) {
  require 0 <= laid_at + life.age < Int.max_value()

  spec diary = stamped(next_events(life, species), laid_at, life.age + 1)
  claim tells_of_departure(diary, species, life, life.ticked(species, 1))
}

proof fn seconds_tell_of_departure(start: Pet, species: Species, seconds: Int) {
  require 0 <= seconds <= Int.max_value() - start.clock
  decreases seconds

  spec laid_at = start.clock - start.life.age
  spec diary = told(start.life, species, laid_at, seconds)
  claim tells_of_departure(diary, species, start.life, start.life.ticked(species, seconds))

  if seconds == 0 { return }
  seconds_tell_of_departure(start, species, seconds - 1)
  a_second_tells_of_departure(start.life.ticked(species, seconds - 1), species, laid_at)
}

proof fn a_wait_tells_of_departure(start: Pet, species: Species, now: Time) {
  spec after = ticked_until(start, species, now).life
  claim tells_of_departure(told_until(start, species, now), species, start.life, after)

  if now >= start.clock { seconds_tell_of_departure(start, species, now - start.clock) }
}

proof fn acts_tell_of_departure(start: Pet, species: Species, acts: [Act]) {
  spec after = after_acts(start, species, acts).life
  claim tells_of_departure(told_acts(start, species, acts), species, start.life, after)

  if acts.last() is some(last) {
    earlier = acts[..acts.size - 1]
    acts_tell_of_departure(start, species, earlier)
    a_wait_tells_of_departure(after_acts(start, species, earlier), species, last.at)
  }
}
