// Takes a pet through the times that its app reports, and writes its diary.

import ./care { Care }
import ./diary { Entry, Event, each_event }
import ./pet { Pet, Time }
import ./species { Species }

pub data Act { at: Time, care: Care }

// Moves the pet forward to `now`. If it has already seen a later time, it stays as it is.
pub fn catch_up(edit pet: Pet, species: Species, now: Time, edit diary: List<Entry>) {
  if now < pet.clock {
    diary.push(entry_now(pet, :clock_behind(pet.clock - now)))
    return
  }

  laid_at = pet.clock - pet.life.age
  pet.life.pass(species, now - pet.clock, (before, after) => {
    each_event(species, before, after, event => {
      diary.push(Entry { at: laid_at + after.age, age: after.age, event })
    })
  })

  pet.clock = now
}

// An act that's dated before the pet's clock happens at the pet's clock, so it can't rewrite the
// past.
pub fn perform(edit pet: Pet, species: Species, act: Act, edit diary: List<Entry>) {
  catch_up(edit pet, species, act.at, edit diary)
  event: Event = match care.give(edit pet.life, species, act.care) {
    some(reason) => :refused(act.care, reason)
    none => :accepted(act.care)
  }

  diary.push(entry_now(pet, event))
}

fn entry_now(pet: Pet, event: Event) -> Entry { Entry { at: pet.clock, age: pet.life.age, event } }
