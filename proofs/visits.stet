// What nearly every law starts from: which pet a visit saves, and what the visit leaves alone.

part of proved

spec fn after_visit(start: Pet, species: Species, acts: [Act], now: Time) -> Pet {
  ticked_until(after_acts(start, species, acts), species, now)
}

// What every law needs to know of the pet that a visit saves.
proof fn a_visit_is_saved(species: Species, start: Pet, acts: [Act], now: Time) {
  require start.can_be_saved(species)

  spec end = after_visit(start, species, acts, now)
  spec saved = end.settled_by(species)
  claim unpack(species, start.pack()) == start
  claim end.can_be_saved(species) and saved.can_be_saved(species)
  claim unpack(species, saved.pack()) == saved
  claim end.form_tag == start.form_tag
  claim if start.life.stage == :adult {
    end.life.stage == :adult and end.life.upbringing == start.life.upbringing
  }

  cared = after_acts(start, species, acts)
  only_care_helps(start, species, acts)
  acts_keep_the_record(start, species, acts)
  time_only_moves_on(cared.life, species, now - cared.clock)
  pet.unpacking_undoes_packing(start, species)

  // Ticking and settling leave a pet that can be saved, so it comes back whole.
  pet.unpacking_undoes_packing(saved, species)
}

proof fn a_status_is_of_the_saved_pet(species: Species, start: Pet, acts: [Act], now: Time) {
  require start.can_be_saved(species)

  spec seen = visit(species, start.pack(), acts, now)
  spec saved = after_visit(start, species, acts, now).settled_by(species)
  claim seen.pet == saved.pack()
  claim seen.status.describes(saved.life, species, saved.form_in(species))

  a_visit_is_saved(species, start, acts, now)
}

// A visit that ends at its only act, as one that sets a bedtime does, saves the pet just as that
// act leaves it. The prover doesn't see by itself that the wait after the act takes no time.
proof fn a_lone_act_is_saved(species: Species, start: Pet, act: Act) {
  require start.can_be_saved(species)

  spec ready = ticked_until(start, species, act.at)
  spec end = after_acts(start, species, [act])
  claim end.life == given(ready.life, species, act.care, ready.clock)
  claim after_visit(start, species, [act], act.at) == end
  claim visit(species, start.pack(), [act], act.at).pet == end.settled_by(species).pack()

  a_visit_is_saved(species, start, [act], act.at)
}

proof fn an_adult_shows_its_form(species: Species, adult: Pet, acts: [Act], now: Time) {
  require adult.can_be_saved(species), adult.life.stage == :adult

  claim visit(species, adult.pack(), acts, now).status.form == adult.form_in(species).name

  a_visit_is_saved(species, adult, acts, now)
}

// Time alone never undoes hunger or illness, or changes an adult's upbringing.
proof fn time_only_moves_on(life: Life, species: Species, seconds: Int) {
  decreases max(seconds, 0)

  spec later = life.ticked(species, seconds)
  claim later.hunger >= life.hunger
  claim if life.is_ill { later.is_ill }
  claim if life.stage == :adult {
    later.stage == :adult and later.upbringing == life.upbringing
  }

  claim if later.stage == :adult {
    later.growth == if life.stage == :adult { life.growth } else { 0 }
  }
}

proof fn only_care_helps(start: Pet, species: Species, acts: [Act]) {
  spec later = after_acts(start, species, acts).life
  spec diary = told_acts(start, species, acts)
  claim if start.can_be_saved(species) { after_acts(start, species, acts).can_be_saved(species) }
  claim if acts.all(act => act.care != :feed) { later.hunger >= start.life.hunger }
  claim if acts.all(act => act.care != :medicine) and start.life.is_ill { later.is_ill }
  claim if later.hunger < start.life.hunger { tells(diary, :accepted(:feed)) }
  claim if start.life.is_ill and not later.is_ill { tells(diary, :accepted(:medicine)) }
  claim if start.life.stage == :adult {
    later.stage == :adult and later.upbringing == start.life.upbringing
  }

  if acts.last() is some(last) {
    earlier = acts[..acts.size - 1]
    only_care_helps(start, species, earlier)
    before = after_acts(start, species, earlier)
    time_only_moves_on(before.life, species, last.at - before.clock)
  }
}

// Only settling changes what's on record, and only the clock moves for a pet that has departed.
proof fn acts_keep_the_record(start: Pet, species: Species, acts: [Act]) {
  spec end = after_acts(start, species, acts)
  claim end == Pet { ..start, clock: end.clock, life: end.life }
  claim end.life.is_departure_final == start.life.is_departure_final
  claim if start.life.has_departed(species) {
    end.life == start.life and is_silent(told_acts(start, species, acts))
  }

  if acts.size > 0 { acts_keep_the_record(start, species, acts[..acts.size - 1]) }
}
