// Laws about what a pet grows into, which depends neither on looks nor on the date.

part of proved

// Splitting a visit in two changes nothing, wherever the acts are cut and whenever the first half
// ends, unless that's after the next act's time.
pub proof fn looking_changes_nothing(
  species: Species,
  start: Pet,
  acts: [Act],
  done: Size,
  look: Time,
  now: Time,
) {
  require start.can_be_saved(species), done <= acts.size
  require look <= if done < acts.size { acts[done].at } else { now }

  spec halfway = visit(species, start.pack(), acts[..done], look).pet
  spec split = visit(species, halfway, acts[done..], now)
  spec whole = visit(species, start.pack(), acts, now)
  claim split.pet == whole.pet and split.status == whole.status

  cared = after_acts(start, species, acts[..done])
  looked = ticked_until(cared, species, look)
  a_visit_is_saved(species, start, acts[..done], look)
  settling_is_absorbed(species, looked, acts[done..], now)
  if done < acts.size {
    acts_resume(start, species, acts, done, look)
  } else {
    a_look_is_absorbed(cared, species, look, now)
  }

  prove after_visit(looked, species, acts[done..], now) == after_visit(start, species, acts, now)
  a_status_is_of_the_saved_pet(species, start, acts, now)
  a_status_is_of_the_saved_pet(species, looked.settled_by(species), acts[done..], now)
}

// Whether two lists have the same acts, with each one `delay` seconds later in the second.
pub spec fn is_delayed(acts: [Act], delayed: [Act], delay: Int) -> Bool {
  acts.size == delayed.size and every i in 0..acts.size {
    is_same_care(acts[i].care, delayed[i].care, delay) and delayed[i].at == acts[i].at + delay
  }
}

// Two bedtimes are the same care if their nights fall at the same ages.
spec fn is_same_care(care: Care, delayed: Care, delay: Int) -> Bool {
  if care is :set_bedtime(one) and delayed is :set_bedtime(other) {
    return one.length == other.length and (one.nightfall + delay - other.nightfall) % day == 0
  }

  care == delayed
}

// Two pets that start alike and get the same care, on any two dates, end with the same status,
// which includes the adult form.
pub proof fn the_date_changes_nothing(
  species: Species,
  one: Pet,
  other: Pet,
  acts: [Act],
  delayed: [Act],
  now: Time,
  delayed_now: Time,
) {
  require one.can_be_saved(species), other.can_be_saved(species)
  require one.life == other.life, one.form_tag == other.form_tag
  require is_delayed(acts, delayed, other.clock - one.clock)
  require delayed_now - now == other.clock - one.clock

  claim visit(species, one.pack(), acts, now).status
    == visit(species, other.pack(), delayed, delayed_now).status

  a_visit_is_saved(species, one, acts, now)
  a_visit_is_saved(species, other, delayed, delayed_now)
  delay_is_kept(species, one, other, acts, delayed)
}

// Two eggs that are laid on any two dates, and get the same care, grow into the same pet.
pub proof fn birthdays_change_nothing(
  species: Species,
  laid_at: Time,
  delayed_laid_at: Time,
  acts: [Act],
  delayed: [Act],
  now: Time,
  delayed_now: Time,
) {
  require is_delayed(acts, delayed, delayed_laid_at - laid_at)
  require delayed_now - now == delayed_laid_at - laid_at

  claim visit(species, lay_egg(species, laid_at), acts, now).status
    == visit(species, lay_egg(species, delayed_laid_at), delayed, delayed_now).status

  one = Pet { species_id: species.id, clock: laid_at }.settled_by(species)
  other = Pet { ..one, clock: delayed_laid_at }
  the_date_changes_nothing(species, one, other, acts, delayed, now, delayed_now)
}

// Whatever the times and the acts are, an adult keeps the upbringing that its form is chosen by.
pub proof fn an_adult_keeps_its_upbringing(species: Species, start: Pet, acts: [Act], now: Time) {
  require start.can_be_saved(species)

  spec after = unpack(species, visit(species, start.pack(), acts, now).pet).life
  claim if start.life.stage == :adult {
    after.stage == :adult and after.upbringing == start.life.upbringing
  }

  a_visit_is_saved(species, start, acts, now)
}

// Once a visit has shown a form, the next shows it too, whether or not the clock is reset between.
pub proof fn a_form_is_for_life(
  species: Species,
  start: Pet,
  acts: [Act],
  now: Time,
  reset_to: Time,
  later_acts: [Act],
  later: Time,
) {
  require start.can_be_saved(species)

  spec first = visit(species, start.pack(), acts, now)
  spec reset = reset_clock(species, first.pet, reset_to)
  claim if first.status.form is not none {
    visit(species, first.pet, later_acts, later).status.form == first.status.form
      and visit(species, reset, later_acts, later).status.form == first.status.form
  }

  grown = after_visit(start, species, acts, now).settled_by(species)
  a_visit_is_saved(species, start, acts, now)
  settling_twice_is_settling_once(after_visit(start, species, acts, now), species)
  a_reset_changes_only_the_clock(species, grown, reset_to)
  if grown.life.stage == :adult {
    an_adult_shows_its_form(species, grown, later_acts, later)
    an_adult_shows_its_form(species, Pet { ..grown, clock: reset_to }, later_acts, later)
  }
}
