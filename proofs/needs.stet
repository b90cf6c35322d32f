// Why an egg has no needs, and why later hunger is told: both hold for one second and for one act.

part of proved

// Whether a life is still an egg only if it was one before, and then has only aged and grown,
// apart from any change of bedtime.
spec fn has_only_grown(before: Life, after: Life) -> Bool {
  after.stage != :egg
    or after == Life { ..before, age: after.age, growth: after.growth, nights: after.nights }
}

proof fn an_egg_only_grows(life: Life, species: Species, seconds: Int) {
  decreases max(seconds, 0)

  claim has_only_grown(life, life.ticked(species, seconds))
}

proof fn care_leaves_an_egg_alone(start: Pet, species: Species, acts: [Act]) {
  claim has_only_grown(start.life, after_acts(start, species, acts).life)

  if acts.last() is some(last) {
    earlier = acts[..acts.size - 1]
    care_leaves_an_egg_alone(start, species, earlier)
    before = after_acts(start, species, earlier)
    an_egg_only_grows(before.life, species, last.at - before.clock)
  }
}

spec fn tells_of_hunger(diary: [Entry], species: Species, before: Life, after: Life) -> Bool {
  (before.is_hungry(species) or not after.is_hungry(species) or tells(diary, :got_hungry))
    and (before.is_starving(species)
      or not after.is_starving(species)
      or tells(diary, :began_starving))
}

proof fn a_second_tells_of_hunger(life: Life, species: Species, laid_at: Int) {
  require 0 <= laid_at + life.age < Int.max_value()

  spec diary = stamped(next_events(life, species), laid_at, life.age + 1)
  claim tells_of_hunger(diary, species, life, life.ticked(species, 1))
}

proof fn seconds_tell_of_hunger(start: Pet, species: Species, seconds: Int) {
  require 0 <= seconds <= Int.max_value() - start.clock
  decreases seconds

  spec laid_at = start.clock - start.life.age
  spec diary = told(start.life, species, laid_at, seconds)
  claim tells_of_hunger(diary, species, start.life, start.life.ticked(species, seconds))

  if seconds == 0 { return }
  seconds_tell_of_hunger(start, species, seconds - 1)
  ticks_add_up(start.life, species, seconds - 1, 1)
  a_second_tells_of_hunger(start.life.ticked(species, seconds - 1), species, laid_at)
}

proof fn a_wait_tells_of_hunger(start: Pet, species: Species, now: Time) {
  spec after = ticked_until(start, species, now).life
  claim tells_of_hunger(told_until(start, species, now), species, start.life, after)

  if now >= start.clock { seconds_tell_of_hunger(start, species, now - start.clock) }
}

proof fn acts_tell_of_hunger(start: Pet, species: Species, acts: [Act]) {
  spec after = after_acts(start, species, acts).life
  claim tells_of_hunger(told_acts(start, species, acts), species, start.life, after)

  if acts.last() is some(last) {
    earlier = acts[..acts.size - 1]
    acts_tell_of_hunger(start, species, earlier)
    a_wait_tells_of_hunger(after_acts(start, species, earlier), species, last.at)
  }
}
