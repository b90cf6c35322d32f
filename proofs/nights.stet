// Why a night costs nothing and is slept through, and why only a change of bedtime is told: each
// holds for one second and for one act.

part of proved

proof fn seconds_keep_the_nights(life: Life, species: Species, seconds: Int) {
  decreases max(seconds, 0)

  claim life.ticked(species, seconds).nights == life.nights
}

proof fn acts_keep_the_nights(start: Pet, species: Species, acts: [Act]) {
  require leaves_the_bedtime(acts)

  spec end = after_acts(start, species, acts)
  claim end.life.nights == start.life.nights and end.life.age >= start.life.age
  claim end.life.has_departed(species) or end.clock - end.life.age == start.clock - start.life.age

  if acts.last() is some(last) {
    earlier = acts[..acts.size - 1]
    acts_keep_the_nights(start, species, earlier)
    before = after_acts(start, species, earlier)
    seconds_keep_the_nights(before.life, species, last.at - before.clock)
  }
}

proof fn a_status_shows_the_night(species: Species, start: Pet, acts: [Act], now: Time) {
  require start.can_be_saved(species)

  spec seen = visit(species, start.pack(), acts, now)
  spec end = after_visit(start, species, acts, now)
  claim unpack(species, seen.pet) == end.settled_by(species)
  claim seen.status.is_night == end.life.is_night()
  claim if seen.status.bedtime is some(night) {
    end.life.nights is some(nights)
      and night.length == nights.length
      and night.seconds_to_change == nights.seconds_to_change(end.life.age)
  }

  a_visit_is_saved(species, start, acts, now)
}

// Whether every second from one life up to another begins in the same night.
spec fn is_one_night(before: Life, after: Life) -> Bool {
  nights = before.nights else return false
  nights.covers(before.age) and after.age <= before.age + nights.seconds_to_change(before.age)
}

spec fn costs_nothing(diary: [Entry], before: Life, after: Life) -> Bool {
  after.waiting <= before.waiting
    and (after.grace == before.grace or times_told(diary, :forgave) > 0)
    and after.upbringing.mistakes == before.upbringing.mistakes - times_told(diary, :forgave)
    and not tells(diary, :called_in_vain)
}

proof fn a_night_second_costs_nothing(life: Life, species: Species, laid_at: Int) {
  spec diary = stamped(next_events(life, species), laid_at, life.age + 1)
  claim if life.is_night() { costs_nothing(diary, life, life.ticked(species, 1)) }
}

proof fn night_seconds_cost_nothing(life: Life, species: Species, laid_at: Int, seconds: Int) {
  decreases max(seconds, 0)

  spec after = life.ticked(species, seconds)
  claim if after.age == life.age or is_one_night(life, after) {
    costs_nothing(told(life, species, laid_at, seconds), life, after)
  }

  if seconds <= 0 { return }
  night_seconds_cost_nothing(life, species, laid_at, seconds - 1)
  ticks_add_up(life, species, seconds - 1, 1)
  seconds_keep_the_nights(life, species, seconds - 1)
  a_night_second_costs_nothing(life.ticked(species, seconds - 1), species, laid_at)
}

proof fn a_night_wait_costs_nothing(start: Pet, species: Species, now: Time) {
  spec after = ticked_until(start, species, now).life
  claim if after.age == start.life.age or is_one_night(start.life, after) {
    costs_nothing(told_until(start, species, now), start.life, after)
  }

  night_seconds_cost_nothing(start.life, species, start.clock - start.life.age, now - start.clock)
}

proof fn night_acts_cost_nothing(start: Pet, species: Species, acts: [Act]) {
  require leaves_the_bedtime(acts)

  spec after = after_acts(start, species, acts).life
  claim if is_one_night(start.life, after) {
    costs_nothing(told_acts(start, species, acts), start.life, after)
  }

  if acts.last() is some(last) {
    earlier = acts[..acts.size - 1]
    night_acts_cost_nothing(start, species, earlier)
    acts_keep_the_nights(start, species, earlier)
    a_night_wait_costs_nothing(after_acts(start, species, earlier), species, last.at)
  }
}

proof fn seconds_of_sleep(life: Life, species: Species, seconds: Int) {
  require life.stage != :egg
  decreases max(seconds, 0)

  spec after = life.ticked(species, seconds)
  claim after.stage != :egg
  claim if life.nights is some(nights) and not nights.covers(life.age) {
    nightfall = life.age + nights.seconds_to_change(life.age)
    morning = nightfall + nights.length
    if nightfall <= after.age <= morning { after.is_asleep == (after.age < morning) }
  }

  if seconds <= 0 { return }
  seconds_of_sleep(life, species, seconds - 1)
  ticks_add_up(life, species, seconds - 1, 1)
  seconds_keep_the_nights(life, species, seconds - 1)
}

proof fn seconds_have_no_bedtime_news(life: Life, species: Species, laid_at: Int, seconds: Int) {
  decreases max(seconds, 0)

  claim every entry in told(life, species, laid_at, seconds) { entry.event is not :accepted(_) }

  if seconds > 0 {
    seconds_have_no_bedtime_news(life, species, laid_at, seconds - 1)
  }
}

proof fn a_wait_has_no_bedtime_news(start: Pet, species: Species, now: Time) {
  claim bedtime_news(told_until(start, species, now)) == []

  seconds_have_no_bedtime_news(start.life, species, start.clock - start.life.age, now - start.clock)
}

proof fn an_act_tells_of_bedtime(start: Pet, species: Species, act: Act) {
  spec ready = ticked_until(start, species, act.at)
  spec after = given(ready.life, species, act.care, ready.clock)
  claim bedtime_news(told_act(start, species, act))
    == only_if(after.nights != start.life.nights, :accepted(act.care))

  a_wait_has_no_bedtime_news(start, species, act.at)
  seconds_keep_the_nights(start.life, species, act.at - start.clock)
}

proof fn acts_tell_of_bedtime(start: Pet, species: Species, acts: [Act]) {
  claim bedtime_news(told_acts(start, species, acts)) == bedtime_changes(start, species, acts)

  if acts.last() is some(last) {
    earlier = acts[..acts.size - 1]
    acts_tell_of_bedtime(start, species, earlier)
    an_act_tells_of_bedtime(after_acts(start, species, earlier), species, last)
  }
}
