// Why settling a pet changes nothing under its own table, and why a departure is told once.

part of proved

proof fn settling_twice_is_settling_once(start: Pet, species: Species) {
  spec settled = start.settled_by(species)
  claim if start.life.stage == :adult { settled.form_in(species) == start.form_in(species) }
  claim settled.settled_by(species) == settled
}

// A pet that's settled partway ends up as it would have anyway.
proof fn settling_is_absorbed(species: Species, start: Pet, acts: [Act], now: Time) {
  require start.can_be_saved(species)

  spec settled = start.settled_by(species)
  spec split = after_visit(settled, species, acts, now)
  spec whole = after_visit(start, species, acts, now)
  claim split.settled_by(species) == whole.settled_by(species)

  settling_twice_is_settling_once(start, species)
  a_visit_is_saved(species, start, acts, now)
  acts_keep_the_record(start, species, acts)
  acts_keep_the_record(settled, species, acts)
  clocks_agree(species, start, settled, acts)
  if not start.life.has_departed(species) { delay_is_kept(species, start, settled, acts, acts) }
}

spec fn tells_of_departure(diary: [Entry], species: Species, before: Life, after: Life) -> Bool {
  times_told(diary, :departed)
    == Int(after.has_departed(species)) - Int(before.has_departed(species))
}

proof fn a_second_tells_of_departure(life: Life, species: Species, laid_at: Int) {
  require 0 <= laid_at + life.age < Int.max_value()

  spec diary = stamped(next_events(life, species), laid_at, life.age + 1)
  claim tells_of_departure(diary, species, life, life.ticked(species, 1))
}

proof fn seconds_tell_of_departure(start: Pet, species: Species, seconds: Int) {
  require 0 <= seconds <= Int.max_value() - start.clock
  decreases seconds

  spec laid_at = start.clock - start.life.age
  spec diary = told(start.life, species, laid_at, seconds)
  claim tells_of_departure(diary, species, start.life, start.life.ticked(species, seconds))

  if seconds == 0 { return }
  seconds_tell_of_departure(start, species, seconds - 1)
  a_second_tells_of_departure(start.life.ticked(species, seconds - 1), species, laid_at)
}

proof fn a_wait_tells_of_departure(start: Pet, species: Species, now: Time) {
  spec after = ticked_until(start, species, now).life
  claim tells_of_departure(told_until(start, species, now), species, start.life, after)

  if now >= start.clock { seconds_tell_of_departure(start, species, now - start.clock) }
}

proof fn acts_tell_of_departure(start: Pet, species: Species, acts: [Act]) {
  spec after = after_acts(start, species, acts).life
  claim tells_of_departure(told_acts(start, species, acts), species, start.life, after)

  if acts.last() is some(last) {
    earlier = acts[..acts.size - 1]
    acts_tell_of_departure(start, species, earlier)
    a_wait_tells_of_departure(after_acts(start, species, earlier), species, last.at)
  }
}
