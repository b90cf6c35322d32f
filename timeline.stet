// Takes a pet through the times that its app reports, and writes its diary.

import ./care { Care }
import ./diary { Entry, Event, each_event }
import ./life { ticks_add_up, turn_events }
import ./pet { Pet, Time }
import ./species { Age, Species }

pub data Act { at: Time, care: Care }

// Moves the pet forward to `now`. If it has already seen a later time, it stays as it is.
pub fn catch_up(edit pet: Pet, species: Species, now: Time, edit diary: List<Entry>) {
  claim pet == ticked_until(old pet, species, now)
  claim terminates

  if now < pet.clock {
    diary.push(entry_now(pet, :clock_behind(pet.clock - now)))
    return
  }

  while pet.clock < now and not pet.life.has_departed(species) {
    decreases now - pet.clock
    invariant ticked_until(pet, species, now) == ticked_until(old pet, species, now)

    most = min(now - pet.clock, species.lifespan - pet.life.age)
    spec before = pet
    if pet.life.can_leap(species) {
      leap(edit pet, species, most, edit diary)
    } else {
      jump(edit pet, species, most, edit diary)
    }

    proof ticks_add_up(before.life, species, pet.clock - before.clock, now - pet.clock)
    if pet.life.has_departed(species) { diary.push(entry_now(pet, :departed)) }
  }

  pet.clock = now
}

fn leap(edit pet: Pet, species: Species, most: Age, edit diary: List<Entry>) {
  require most >= 1, pet.life.age + most <= species.lifespan, pet.clock <= Int.max_value() - most
  require pet.life.can_leap(species)

  claim old pet.clock < pet.clock <= old pet.clock + most
  claim pet == ticked_until(old pet, species, pet.clock)

  laid_at = pet.clock - pet.life.age  // This is negative if the clock was reset to a small time.
  turns = pet.life.leap(species, most, laid_at, edit diary)
  pet.clock = laid_at + pet.life.age
  if turns == 0 { return }

  // A second's turns are listed before its call or nap, which the diary already has.
  var place: Size = diary.size, left = turns
  while place > 0 and diary[place - 1].age == pet.life.age { place -= 1 }
  while left != 0 {
    entry = entry_now(pet, turn_events[left.trailing_zeros()])
    if place == diary.size { diary.push(entry) } else { diary.insert(place, entry) }
    place += 1
    left &= left - 1
  }
}

fn jump(edit pet: Pet, species: Species, most: Age, edit diary: List<Entry>) {
  require most >= 1, pet.life.age + most <= species.lifespan, pet.clock <= Int.max_value() - most

  claim old pet.clock < pet.clock <= old pet.clock + most
  claim pet == ticked_until(old pet, species, pet.clock)

  before = copy pet.life
  pet.life = before.jumped(species, most)
  pet.clock += pet.life.age - before.age
  each_event(species, before, pet.life, event => diary.push(entry_now(pet, event)))
}

// The pet after ticking through each second until `now`, if there are any.
pub spec fn ticked_until(pet: Pet, species: Species, now: Time) -> Pet {
  Pet { ..pet, clock: max(pet.clock, now), life: pet.life.ticked(species, now - pet.clock) }
}

// An act that's dated before the pet's clock happens at the pet's clock, so it can't rewrite the
// past.
pub fn perform(edit pet: Pet, species: Species, act: Act, edit diary: List<Entry>) {
  claim pet == after_act(old pet, species, act)

  catch_up(edit pet, species, act.at, edit diary)
  event = care.give(edit pet.life, species, act.care)
  diary.push(entry_now(pet, event))
}

spec fn after_act(pet: Pet, species: Species, act: Act) -> Pet {
  ready = ticked_until(pet, species, act.at)
  Pet { ..ready, life: care.given(ready.life, species, act.care) }
}

// The pet after ticking up to each act in turn, and being given it.
pub spec fn after_acts(pet: Pet, species: Species, acts: [Act]) -> Pet {
  last = acts.last() else return pet
  after_act(after_acts(pet, species, acts[..acts.size - 1]), species, last)
}

fn entry_now(pet: Pet, event: Event) -> Entry { Entry { at: pet.clock, age: pet.life.age, event } }
