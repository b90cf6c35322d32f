// Why the count of mistakes follows the diary: it holds for one second and for one act.

part of proved

// Whether a diary's calls and forgivings account for the change in a life's mistakes and grace.
spec fn keeps_count(diary: [Entry], before: Life, after: Life) -> Bool {
  least = before.upbringing.mistakes - times_told(diary, :forgave)
  least <= after.upbringing.mistakes <= least + times_told(diary, :called_in_vain)
    and lasting_mistakes(after) >= lasting_mistakes(before)
    and times_told(diary, :forgave) + Int(after.grace > 0)
      <= Int(before.grace > 0) + times_told(diary, :called_in_vain)
}

spec fn lasting_mistakes(life: Life) -> Int { life.upbringing.mistakes - Int(life.can_forgive()) }

proof fn a_second_keeps_count(life: Life, species: Species, laid_at: Int) {
  require 0 <= laid_at + life.age < Int.max_value()

  spec diary = stamped(next_events(life, species), laid_at, life.age + 1)
  claim keeps_count(diary, life, life.ticked(species, 1))
}

proof fn seconds_keep_count(start: Pet, species: Species, seconds: Int) {
  require 0 <= seconds <= Int.max_value() - start.clock
  decreases seconds

  spec laid_at = start.clock - start.life.age
  spec diary = told(start.life, species, laid_at, seconds)
  claim keeps_count(diary, start.life, start.life.ticked(species, seconds))

  if seconds == 0 { return }
  seconds_keep_count(start, species, seconds - 1)
  ticks_add_up(start.life, species, seconds - 1, 1)
  a_second_keeps_count(start.life.ticked(species, seconds - 1), species, laid_at)
}

proof fn a_wait_keeps_count(start: Pet, species: Species, now: Time) {
  spec after = ticked_until(start, species, now).life
  claim keeps_count(told_until(start, species, now), start.life, after)

  if now >= start.clock { seconds_keep_count(start, species, now - start.clock) }
}

proof fn an_act_keeps_count(start: Pet, species: Species, act: Act) {
  spec ready = ticked_until(start, species, act.at)
  spec after = given(ready.life, species, act.care, ready.clock)
  claim keeps_count(told_act(start, species, act), start.life, after)

  a_wait_keeps_count(start, species, act.at)
}

proof fn acts_keep_count(start: Pet, species: Species, acts: [Act]) {
  spec after = after_acts(start, species, acts).life
  claim keeps_count(told_acts(start, species, acts), start.life, after)

  if acts.last() is some(last) {
    earlier = acts[..acts.size - 1]
    acts_keep_count(start, species, earlier)
    an_act_keeps_count(after_acts(start, species, earlier), species, last)
  }
}

proof fn a_visit_keeps_count(species: Species, start: Pet, acts: [Act], now: Time) {
  require start.can_be_saved(species)

  spec seen = visit(species, start.pack(), acts, now)
  spec end = after_visit(start, species, acts, now).life
  claim keeps_count(seen.diary, start.life, end) and seen.status.upbringing == end.upbringing

  pet.unpacking_undoes_packing(start, species)
  acts_keep_count(start, species, acts)
  a_wait_keeps_count(after_acts(start, species, acts), species, now)
}

// From a call in vain until the next care, grace and waiting measure the same seconds.
spec fn is_after_a_call(life: Life) -> Bool {
  life.grace == max(3601 - life.waiting, 0)
    and life.stage != :egg
    and (life.stage == :adult or life.upbringing.mistakes > 0)
}

proof fn a_second_keeps_grace_in_step(life: Life, species: Species, laid_at: Int) {
  spec diary = stamped(next_events(life, species), laid_at, life.age + 1)
  claim if is_after_a_call(life) or times_told(diary, :called_in_vain) > 0 {
    is_after_a_call(life.ticked(species, 1))
  }
}

proof fn grace_follows_patience(life: Life, species: Species, laid_at: Int, seconds: Int) {
  decreases max(seconds, 0)

  claim if times_told(told(life, species, laid_at, seconds), :called_in_vain) > 0 {
    is_after_a_call(life.ticked(species, seconds))
  }

  if seconds <= 0 { return }
  grace_follows_patience(life, species, laid_at, seconds - 1)
  ticks_add_up(life, species, seconds - 1, 1)
  a_second_keeps_grace_in_step(life.ticked(species, seconds - 1), species, laid_at)
}

proof fn a_look_finds_grace_in_step(species: Species, start: Pet, now: Time) {
  require start.can_be_saved(species)

  spec found = visit(species, start.pack(), [], now)
  spec saved = ticked_until(start, species, now).settled_by(species)
  claim found.pet == saved.pack() and unpack(species, found.pet) == saved
  claim found.status.describes(saved.life, species, saved.form_in(species))
  claim if times_told(found.diary, :called_in_vain) > 0 {
    saved.clock == now and is_after_a_call(saved.life)
  }

  a_visit_is_saved(species, start, [], now)
  a_status_is_of_the_saved_pet(species, start, [], now)
  grace_follows_patience(start.life, species, start.clock - start.life.age, now - start.clock)
}

proof fn an_act_now_is_all_that_happens(species: Species, start: Pet, act: Act) {
  require start.can_be_saved(species), start.clock == act.at
  require start.life.is_departure_final == start.life.has_departed(species)

  spec seen = visit(species, start.pack(), [act], act.at)
  spec after = given(start.life, species, act.care, act.at)
  spec event = response(start.life, species, act.care)
  spec rest = sequel(start.life, species, act.care, act.at)
  claim if keeps_the_bedtime(start.life, species, act.care, act.at) {
    seen.diary == []
  } else {
    seen.diary
      == [Entry { at: act.at, age: start.life.age, event }]
        + stamped(rest, act.at - start.life.age, start.life.age)
  }

  claim is_needy(seen.status) == (after.is_hungry(species) or after.is_ill or after.messes > 0)

  pet.unpacking_undoes_packing(start, species)
  prove ticked_until(start, species, act.at) == start
  prove after_acts(start, species, [act]) == Pet { ..start, life: after }
  prove told_acts(start, species, [act]) == told_act(start, species, act)
  prove told_at_start(start, species).is_empty()
  prove told_until(Pet { ..start, life: after }, species, act.at).is_empty()
  prove after_visit(start, species, [act], act.at) == after_acts(start, species, [act])
}

proof fn a_late_act_is_judged(species: Species, start: Pet, act: Act) {
  require start.can_be_saved(species), start.clock == act.at, is_after_a_call(start.life)
  require start.life.is_departure_final == start.life.has_departed(species)

  spec seen = visit(species, start.pack(), [act], act.at)
  spec life = start.life
  spec is_in_time = life.waiting <= 3600 and life.stage != :adult and life.upbringing.mistakes < 255
  claim if is_in_time and life.has_needs(species) and not is_needy(seen.status) {
    seen.diary.map(entry => entry.event) == [:accepted(act.care), :forgave]
      and seen.diary.all(entry => entry.at == act.at)
  } else {
    times_told(seen.diary, :forgave) == 0
  }

  an_act_now_is_all_that_happens(species, start, act)
}
