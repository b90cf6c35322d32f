// The rules in NOTES.md, as laws about the package's public calls. Nothing imports this file.

import ./keypet { Act, Time, reset_clock, visit }
import ./life { Life }
import ./pet { Pet, unpack }
import ./species { Species }
import ./timeline { after_acts, ticked_until }

// Time alone never undoes hunger or illness, or changes an adult's upbringing.
proof fn time_only_moves_on(life: Life, species: Species, seconds: Int) {
  decreases max(seconds, 0)

  spec later = life.ticked(species, seconds)
  claim later.hunger >= life.hunger
  claim if life.is_ill { later.is_ill }
  claim if life.stage == :adult {
    later.stage == :adult and later.upbringing == life.upbringing
  }
}

proof fn only_care_helps(start: Pet, species: Species, acts: [Act]) {
  spec later = after_acts(start, species, acts).life
  claim after_acts(start, species, acts).species_id == start.species_id
  claim if acts.all(act => act.care != :feed) { later.hunger >= start.life.hunger }
  claim if acts.all(act => act.care != :medicine) and start.life.is_ill { later.is_ill }
  claim if start.life.stage == :adult {
    later.stage == :adult and later.upbringing == start.life.upbringing
  }

  if acts.last() is some(last) {
    earlier = acts[..acts.size - 1]
    only_care_helps(start, species, earlier)
    before = after_acts(start, species, earlier)
    time_only_moves_on(before.life, species, last.at - before.clock)
  }
}

// Whatever the times are, only food undoes hunger, only medicine undoes illness, and an adult keeps
// the upbringing that its form is chosen by.
pub proof fn no_clock_undoes_anything(species: Species, start: Pet, acts: [Act], now: Time) {
  require start.species_id == species.id

  spec after = unpack(species, visit(species, start.pack(), acts, now).pet).life
  claim if acts.all(act => act.care != :feed) { after.hunger >= start.life.hunger }
  claim if acts.all(act => act.care != :medicine) and start.life.is_ill { after.is_ill }
  claim if start.life.stage == :adult {
    after.stage == :adult and after.upbringing == start.life.upbringing
  }

  cared = after_acts(start, species, acts)
  only_care_helps(start, species, acts)
  time_only_moves_on(cared.life, species, now - cared.clock)
  pet.unpacking_undoes_packing(start, species)
  pet.unpacking_undoes_packing(ticked_until(cared, species, now), species)
}

pub proof fn an_earlier_time_changes_no_byte(species: Species, start: Pet, now: Time) {
  require start.species_id == species.id, now <= start.clock

  claim visit(species, start.pack(), [], now).pet == start.pack()

  pet.unpacking_undoes_packing(start, species)
}

pub proof fn a_reset_changes_only_the_clock(species: Species, start: Pet, now: Time) {
  require start.species_id == species.id

  claim reset_clock(species, start.pack(), now) == Pet { ..start, clock: now }.pack()

  pet.unpacking_undoes_packing(start, species)
}
