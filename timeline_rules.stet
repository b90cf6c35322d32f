// What a visit has to give: the pet and the diary that ticking through each second would. The code
// in timeline.stet is proved to match this, and none of this ever runs.

part of timeline

// The pet after ticking through each second until `now`, if there are any.
pub spec fn ticked_until(pet: Pet, species: Species, now: Time) -> Pet {
  Pet { ..pet, clock: max(pet.clock, now), life: pet.life.ticked(species, now - pet.clock) }
}

spec fn after_act(pet: Pet, species: Species, act: Act) -> Pet {
  ready = ticked_until(pet, species, act.at)
  Pet { ..ready, life: care.given(ready.life, species, act.care, ready.clock) }
}

// The pet after ticking up to each act in turn, and being given it.
pub spec fn after_acts(pet: Pet, species: Species, acts: [Act]) -> Pet {
  last = acts.last() else return pet
  after_act(after_acts(pet, species, acts[..acts.size - 1]), species, last)
}

// The entry that opens a visit's diary, if there is one.
pub spec fn told_at_start(pet: Pet, species: Species) -> [Entry] {
  if pet.is_unsettled or pet.life.is_departure_final { [] } else { farewell(pet, species) }
}

// The entries that ticking writes until `now`.
pub spec fn told_until(pet: Pet, species: Species, now: Time) -> [Entry] {
  if now < pet.clock { return [entry_now(pet, :clock_behind(pet.clock - now))] }
  told(pet.life, species, pet.clock - pet.life.age, now - pet.clock)
}

pub spec fn told_act(pet: Pet, species: Species, act: Act) -> [Entry] {
  ready = ticked_until(pet, species, act.at)
  if care.keeps_the_bedtime(ready.life, species, act.care, ready.clock) {
    return told_until(pet, species, act.at)
  }

  event = care.response(ready.life, species, act.care)
  told_until(pet, species, act.at)
    + [Entry { at: ready.clock, age: ready.life.age, event }]
    + entries_now(ready, care.sequel(ready.life, species, act.care, ready.clock))
}

// The entries that ticking writes up to each act in turn, each followed by any that the act gets.
pub spec fn told_acts(pet: Pet, species: Species, acts: [Act]) -> [Entry] {
  last = acts.last() else return []
  earlier = acts[..acts.size - 1]
  told_acts(pet, species, earlier) + told_act(after_acts(pet, species, earlier), species, last)
}

spec fn farewell(pet: Pet, species: Species) -> [Entry] {
  entries_now(pet, only_if(pet.life.has_departed(species), :departed))
}

spec fn entries_now(pet: Pet, events: [Event]) -> [Entry] {
  stamped(events, pet.clock - pet.life.age, pet.life.age)
}

// Whether a diary ends no later than the pet's present.
pub spec fn is_past(diary: [Entry], pet: Pet) -> Bool {
  diary.size == 0 or diary[diary.size - 1].age <= pet.life.age
}

spec fn seconds_left(pet: Pet, species: Species, now: Time) -> Int {
  min(now - pet.clock, species.lifespan - pet.life.age)
}
