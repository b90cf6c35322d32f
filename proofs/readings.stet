// Why a diary's reader stays right: it holds for one second and for one act, and readings add up.

part of proved

proof fn readings_add_up(reading: Reading, first: [Entry], second: [Entry]) {
  decreases second.size

  claim reading.after(first + second) == reading.after(first).after(second)

  if second.size > 0 { readings_add_up(reading, first, second[..second.size - 1]) }
}

spec fn Reading.learn_all(self, events: [Event], age: Int) -> Reading {
  last = events.last() else return self
  @learn_all(events[..events.size - 1], age).learn(last, age)
}

proof fn stamps_are_read(reading: Reading, events: [Event], laid_at: Int, age: Age) {
  require 0 <= laid_at + age <= Int.max_value()
  decreases events.size

  claim reading.after(stamped(events, laid_at, age)) == reading.learn_all(events, age)

  if events.size > 0 {
    stamps_are_read(reading, events[..events.size - 1], laid_at, age)
  }
}

proof fn events_add_up(reading: Reading, first: [Event], second: [Event], age: Int) {
  decreases second.size

  claim reading.learn_all(first + second, age)
    == reading.learn_all(first, age).learn_all(second, age)

  if second.size > 0 {
    events_add_up(reading, first, second[..second.size - 1], age)
  }
}

proof fn turns_are_read(reading: Reading, species: Species, before: Life, after: Life, age: Int) {
  spec grew = after.stage != before.stage
  claim reading.learn_all(turns_between(species, before, after), age) == Reading {
    ..reading,
    stage: if grew { after.stage } else { reading.stage },
    grew_up_at: if grew { age } else { reading.grew_up_at },
    messes: reading.messes + Int(after.messes > before.messes),
    is_ill: reading.is_ill or (after.is_ill and not before.is_ill),
  }
}

proof fn a_routine_is_read(
  reading: Reading,
  species: Species,
  before: Life,
  after: Life,
  age: Int,
) {
  spec waited = before.waiting + Int(before.is_calling(species))
  spec called =
    before.stage != :egg and not before.is_night() and waited >= species.patience_seconds
  claim reading.learn_all(routine_between(species, before, after), age) == Reading {
    ..if called { reading.learn(:called_in_vain, age) } else { reading },
    is_asleep: if after.is_asleep != before.is_asleep {
      after.is_asleep
    } else {
      reading.is_asleep
    },
  }
}

proof fn a_second_is_read(reading: Reading, life: Life, species: Species) {
  require reading.is_true_of(life, species), not life.has_departed(species)

  spec after = life.ticked(species, 1)
  spec age = life.age + 1
  claim reading.learn_all(next_events(life, species), age).is_true_of(after, species)

  turns = turns_between(species, life, after)
  routine = routine_between(species, life, after)
  turns_are_read(reading, species, life, after, age)
  a_routine_is_read(reading.learn_all(turns, age), species, life, after, age)
  events_add_up(reading, turns, routine, age)

  // A departure is the last event of its second.
  events_add_up(reading, turns + routine, only_if(age == species.lifespan, :departed), age)
}

proof fn seconds_are_read(reading: Reading, start: Pet, species: Species, seconds: Int) {
  require reading.is_true_of(start.life, species), 0 <= seconds <= Int.max_value() - start.clock
  decreases seconds

  spec laid_at = start.clock - start.life.age
  spec diary = told(start.life, species, laid_at, seconds)
  claim reading.after(diary).is_true_of(start.life.ticked(species, seconds), species)

  if seconds == 0 { return }
  seconds_are_read(reading, start, species, seconds - 1)
  ticks_add_up(start.life, species, seconds - 1, 1)
  earlier = told(start.life, species, laid_at, seconds - 1)
  last = start.life.ticked(species, seconds - 1)
  if not last.has_departed(species) {
    events = next_events(last, species)
    readings_add_up(reading, earlier, stamped(events, laid_at, last.age + 1))
    stamps_are_read(reading.after(earlier), events, laid_at, last.age + 1)
    a_second_is_read(reading.after(earlier), last, species)
  }
}

proof fn a_wait_is_read(first: Reading, diary: [Entry], start: Pet, species: Species, now: Time) {
  require first.after(diary).is_true_of(start.life, species)

  spec reading = first.after(diary + told_until(start, species, now))
  claim reading.is_true_of(ticked_until(start, species, now).life, species)

  readings_add_up(first, diary, told_until(start, species, now))
  if now >= start.clock {
    seconds_are_read(first.after(diary), start, species, now - start.clock)
  }
}

proof fn a_response_is_read(reading: Reading, life: Life, species: Species, act: Care, now: Time) {
  require reading.is_true_of(life, species)

  claim reading.learn(response(life, species, act), life.age)
    .learn_all(sequel(life, species, act, now), life.age)
    .is_true_of(given(life, species, act, now), species)
}

proof fn acts_are_read(start: Pet, species: Species, acts: [Act]) {
  spec first = Reading.of(start.life, species)
  spec reading = first.after(told_acts(start, species, acts))
  claim reading.is_true_of(after_acts(start, species, acts).life, species)

  if acts.last() is some(last) {
    earlier = acts[..acts.size - 1]
    acts_are_read(start, species, earlier)
    before = after_acts(start, species, earlier)
    diary = told_acts(start, species, earlier)
    a_wait_is_read(first, diary, before, species, last.at)
    ready = first.after(diary + told_until(before, species, last.at))

    // The act's own entries come last.
    cared_for = ticked_until(before, species, last.at)
    a_response_is_read(ready, cared_for.life, species, last.care, cared_for.clock)
  }
}
