// Laws about a pet that's saved under one table, and then visited under an update of it.

part of proved

pub spec fn has_form(species: Species, name: Text) -> Bool {
  species.default_form.name == name or any row in species.earned_forms { row.form.name == name }
}

// Whether no form of another name has this name's tag.
pub spec fn tells_apart(species: Species, name: Text) -> Bool {
  is_confused = any row in species.earned_forms { clashes(row.form.name, name) }
  not is_confused and not clashes(species.default_form.name, name)
}

spec fn clashes(one: Text, other: Text) -> Bool { one != other and tag_of(one) == tag_of(other) }

// Once a visit has shown a form, so does the next, under any table that has a form of that name.
pub proof fn no_update_changes_a_form(
  species: Species,
  start: Pet,
  acts: [Act],
  now: Time,
  update: Species,
  later_acts: [Act],
  later: Time,
) {
  require start.can_be_saved(species), update.id == species.id

  spec first = visit(species, start.pack(), acts, now)
  claim if first.status.form is some(name)
      and has_form(update, name)
      and tells_apart(update, name) {
    visit(update, first.pet, later_acts, later).status.form == name
  }

  saved = after_visit(start, species, acts, now).settled_by(species)
  a_visit_is_saved(species, start, acts, now)
  a_visit_is_saved(update, saved, later_acts, later)
}

// Once a visit has shown that a pet has departed, so does the next, at the same age and under any
// table. It takes no care, and nothing more happens to it.
pub proof fn no_update_brings_a_pet_back(
  species: Species,
  start: Pet,
  acts: [Act],
  now: Time,
  update: Species,
  later_acts: [Act],
  later: Time,
) {
  require start.can_be_saved(species), update.id == species.id

  spec first = visit(species, start.pack(), acts, now)
  spec next = visit(update, first.pet, later_acts, later)
  claim if first.status.has_departed {
    next.status.has_departed and next.status.age == first.status.age and is_silent(next.diary)
  }

  saved = after_visit(start, species, acts, now).settled_by(species)
  a_visit_is_saved(species, start, acts, now)
  a_visit_is_saved(update, saved, later_acts, later)
  acts_keep_the_record(saved, update, later_acts)
}

pub spec fn is_silent(diary: [Entry]) -> Bool {
  every entry in diary { entry.event is :refused(_, :departed) | :clock_behind(_) }
}

// Whatever the two tables are, a visit's diary has one departure if the pet was alive at the last
// visit and isn't now, and otherwise it has none.
pub proof fn a_departure_is_told_once(
  species: Species,
  start: Pet,
  acts: [Act],
  now: Time,
  update: Species,
  later_acts: [Act],
  later: Time,
) {
  require start.can_be_saved(species), update.id == species.id

  spec first = visit(species, start.pack(), acts, now)
  spec next = visit(update, first.pet, later_acts, later)
  claim times_told(next.diary, :departed)
    == Int(next.status.has_departed and not first.status.has_departed)

  saved = after_visit(start, species, acts, now).settled_by(species)
  a_visit_is_saved(species, start, acts, now)
  a_visit_is_saved(update, saved, later_acts, later)
  acts_keep_the_record(saved, update, later_acts)
  acts_tell_of_departure(saved, update, later_acts)
  a_wait_tells_of_departure(after_acts(saved, update, later_acts), update, later)
}

// A save in format 1 is judged by the table of its next visit. It's only told of a departure that
// comes during that visit.
pub proof fn an_old_departure_is_not_told(species: Species, start: Pet, acts: [Act], now: Time) {
  require start.can_be_saved(species), start.is_unsettled

  spec seen = visit(species, start.pack(), acts, now)
  claim seen.status.has_departed == (seen.status.age >= species.lifespan)
  claim times_told(seen.diary, :departed)
    == Int(seen.status.has_departed and start.life.age < species.lifespan)

  a_visit_is_saved(species, start, acts, now)
  acts_keep_the_record(start, species, acts)
  acts_tell_of_departure(start, species, acts)
  a_wait_tells_of_departure(after_acts(start, species, acts), species, now)
}

// Whether a pet has no form on record, or none that the table has, or the one that it earns there.
pub spec fn goes_by_upbringing(pet: Pet, species: Species) -> Bool {
  tag = pet.form_tag else return true
  not has_tag(species, tag) or tag == tag_of(species.form_for(pet.life.upbringing).name)
}

// A pet that grows up in a visit, comes from an old save or has lost its form is named and drawn as
// the form that it earns. That goes on for as long as the table stays, even if names or tags
// repeat.
pub proof fn a_new_form_is_the_earned_one(species: Species, start: Pet, acts: [Act], now: Time) {
  require start.can_be_saved(species), goes_by_upbringing(start, species)

  spec seen = visit(species, start.pack(), acts, now)
  spec after = unpack(species, seen.pet)
  spec earned = species.form_for(seen.status.upbringing)
  claim if seen.status.stage == :adult { seen.status.form == earned.name }
  claim seen.screen == screen.draw(after.life, species, earned)
  claim goes_by_upbringing(after, species)

  a_visit_is_saved(species, start, acts, now)
}
