// The plain way to catch up, which stops at every threshold. Unlike ticking, it can cross decades.

import ../diary { Entry, each_event }
import ../pet { Pet, Time }
import ../species { Species }

pub fn jump_until(edit pet: Pet, species: Species, now: Time, edit diary: List<Entry>) {
  while pet.clock < now and not pet.life.has_departed(species) {
    before = copy pet.life
    pet.life = before.jumped(species, now - pet.clock)
    pet.clock += pet.life.age - before.age
    (at, age) = (pet.clock, pet.life.age)
    each_event(species, before, pet.life, event => diary.push(Entry { at, age, event }))
    if pet.life.has_departed(species) { diary.push(Entry { at, age, event: :departed }) }
  }

  pet.clock = now
}
