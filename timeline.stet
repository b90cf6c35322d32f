// Takes a pet through the times that its app reports, and writes its diary.

import ./care { Care }
import ./diary { Entry, Event, each_event }
import ./pet { Pet, Time }
import ./species { Species }

pub data Act { at: Time, care: Care }

// Moves the pet forward to `now`. If it has already seen a later time, it stays as it is.
pub fn catch_up(edit pet: Pet, species: Species, now: Time, edit diary: List<Entry>) {
  claim pet == ticked_until(old pet, species, now)
  claim terminates

  if now < pet.clock {
    diary.push(entry_now(pet, :clock_behind(pet.clock - now)))
    return
  }

  while pet.clock < now and not pet.life.has_departed(species) {
    decreases now - pet.clock
    invariant pet.life.ticked(species, now - pet.clock)
      == (old pet.life).ticked(species, now - old pet.clock)

    before = copy pet.life
    pet.life = before.jumped(species, now - pet.clock)
    pet.clock += pet.life.age - before.age
    each_event(species, before, pet.life, event => diary.push(entry_now(pet, event)))
  }

  pet.clock = now
}

// The pet after ticking through each second until `now`, if there are any.
pub spec fn ticked_until(pet: Pet, species: Species, now: Time) -> Pet {
  Pet { ..pet, clock: max(pet.clock, now), life: pet.life.ticked(species, now - pet.clock) }
}

// An act that's dated before the pet's clock happens at the pet's clock, so it can't rewrite the
// past.
pub fn perform(edit pet: Pet, species: Species, act: Act, edit diary: List<Entry>) {
  claim pet == after_act(old pet, species, act)

  catch_up(edit pet, species, act.at, edit diary)
  event: Event = match care.give(edit pet.life, species, act.care) {
    some(reason) => :refused(act.care, reason)
    none => :accepted(act.care)
  }

  diary.push(entry_now(pet, event))
}

spec fn after_act(pet: Pet, species: Species, act: Act) -> Pet {
  ready = ticked_until(pet, species, act.at)
  Pet { ..ready, life: care.given(ready.life, species, act.care) }
}

// The pet after ticking up to each act in turn, and being given it.
pub spec fn after_acts(pet: Pet, species: Species, acts: [Act]) -> Pet {
  last = acts.last() else return pet
  after_act(after_acts(pet, species, acts[..acts.size - 1]), species, last)
}

fn entry_now(pet: Pet, event: Event) -> Entry { Entry { at: pet.clock, age: pet.life.age, event } }
