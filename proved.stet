// The rules in NOTES.md, as laws about the package's public calls. Nothing imports this file.
//
// The lemmas behind them are in proofs/. A new law will probably need `a_visit_is_saved`, from
// proofs/visits.stet.

part proved_bedtime, proved_diary, proved_forgiving, proved_updates
part proofs/clocks, proofs/counts, proofs/needs, proofs/nights, proofs/orders, proofs/readings
part proofs/settlings, proofs/visits

import ./bedtime { Bedtime, NightLength, day }
import ./care { given, keeps_the_bedtime, response, sequel }
import ./diary { next_events, only_if, routine_between, stamped, told, turns_between }
import ./forms { has_tag, tag_of }
import ./keypet {
  Act, Care, Entry, Event, Limit, Status, Time, lay_egg, reset_clock, visit, visit_within,
}
import ./life { Life, Stage, ticks_add_up, told_adds_up }
import ./pet { Pet, unpack }
import ./screen
import ./species { Age, Species }
import ./timeline { after_acts, ticked_until, told_act, told_acts, told_at_start, told_until }

// Whether a diary says that the pet accepted an act.
pub spec fn took(diary: [Entry], care: Care) -> Bool {
  diary.any(entry => entry.event == :accepted(care))
}

// Whatever the times are, only food undoes hunger, only medicine undoes illness, and an adult keeps
// the upbringing that its form is chosen by.
pub proof fn no_clock_undoes_anything(species: Species, start: Pet, acts: [Act], now: Time) {
  require start.can_be_saved(species)

  spec after = unpack(species, visit(species, start.pack(), acts, now).pet).life
  claim if acts.all(act => act.care != :feed) { after.hunger >= start.life.hunger }
  claim if acts.all(act => act.care != :medicine) and start.life.is_ill { after.is_ill }
  claim if start.life.stage == :adult {
    after.stage == :adult and after.upbringing == start.life.upbringing
  }

  cared = after_acts(start, species, acts)
  only_care_helps(start, species, acts)
  time_only_moves_on(cared.life, species, now - cared.clock)
  a_visit_is_saved(species, start, acts, now)
}

// Offering a remedy isn't enough. It only helps if the diary says that the pet took it.
pub proof fn refused_remedies_undo_nothing(species: Species, start: Pet, acts: [Act], now: Time) {
  require start.can_be_saved(species)

  spec seen = visit(species, start.pack(), acts, now)
  spec after = unpack(species, seen.pet).life
  claim if after.hunger < start.life.hunger { took(seen.diary, :feed) }
  claim if start.life.is_ill and not after.is_ill { took(seen.diary, :medicine) }

  cared = after_acts(start, species, acts)
  only_care_helps(start, species, acts)
  time_only_moves_on(cared.life, species, now - cared.clock)
  a_visit_is_saved(species, start, acts, now)
}

// An act that the diary doesn't show as taken leaves the same bytes as a look at that time.
pub proof fn a_refused_act_is_only_a_look(species: Species, start: Pet, act: Act) {
  require start.can_be_saved(species)

  spec seen = visit(species, start.pack(), [act], act.at)
  claim took(seen.diary, act.care) or seen.pet == visit(species, start.pack(), [], act.at).pet

  pet.unpacking_undoes_packing(start, species)
  ready = ticked_until(start, species, act.at)
  place = told_at_start(start, species).size + told_until(start, species, act.at).size
  prove keeps_the_bedtime(ready.life, species, act.care, ready.clock)
    or seen.diary[place].event == response(ready.life, species, act.care)
  prove if not took(seen.diary, act.care) { after_acts(start, species, [act]) == ready }
  prove ticked_until(ready, species, act.at) == ready
}

// The first visit with a new table or an old save may settle a form or a departure. That's all that
// it changes, and a pet that the table has laid or visited has nothing left to settle.
pub proof fn an_earlier_time_changes_no_byte(species: Species, start: Pet, now: Time) {
  require start.can_be_saved(species), now <= start.clock

  claim visit(species, start.pack(), [], now).pet == start.settled_by(species).pack()

  pet.unpacking_undoes_packing(start, species)
}

pub proof fn nothing_is_left_to_settle(species: Species, start: Pet, acts: [Act], now: Time) {
  require start.can_be_saved(species)

  spec egg = unpack(species, lay_egg(species, now))
  spec visited = unpack(species, visit(species, start.pack(), acts, now).pet)
  claim egg.settled_by(species) == egg and visited.settled_by(species) == visited

  a_visit_is_saved(species, start, acts, now)
  settling_twice_is_settling_once(after_visit(start, species, acts, now), species)
}

pub proof fn a_reset_changes_only_the_clock(species: Species, start: Pet, now: Time) {
  require start.can_be_saved(species)

  claim reset_clock(species, start.pack(), now) == Pet { ..start, clock: now }.pack()

  pet.unpacking_undoes_packing(start, species)
}

// Whatever its times are, and in whatever order, a visit with a limit moves neither the pet's clock
// nor its age by more than that.
pub proof fn no_visit_passes_its_limit(
  species: Species,
  start: Pet,
  acts: [Act],
  now: Time,
  limit: Limit,
) {
  require start.can_be_saved(species)

  // `visit` returns for any such pet, short of running out of memory.
  claim if visit(species, start.pack(), acts, now) returns _
      and visit_within(species, start.pack(), acts, now, limit) returns seen {
    unpack(species, seen.pet).clock <= start.clock + limit
      and unpack(species, seen.pet).life.age <= start.life.age + limit
      and seen.status.age <= start.life.age + limit
  }

  a_visit_is_saved(species, start, acts, now)
  if acts.all(act => act.at <= start.clock + limit) {
    acts_stop_by(start, species, acts, start.clock + limit)
  }
}

// Splitting a visit in two changes nothing, wherever the acts are cut and whenever the first half
// ends, unless that's after the next act's time.
pub proof fn looking_changes_nothing(
  species: Species,
  start: Pet,
  acts: [Act],
  done: Size,
  look: Time,
  now: Time,
) {
  require start.can_be_saved(species), done <= acts.size
  require look <= if done < acts.size { acts[done].at } else { now }

  spec halfway = visit(species, start.pack(), acts[..done], look).pet
  spec split = visit(species, halfway, acts[done..], now)
  spec whole = visit(species, start.pack(), acts, now)
  claim split.pet == whole.pet and split.status == whole.status

  cared = after_acts(start, species, acts[..done])
  looked = ticked_until(cared, species, look)
  a_visit_is_saved(species, start, acts[..done], look)
  settling_is_absorbed(species, looked, acts[done..], now)
  if done < acts.size {
    acts_resume(start, species, acts, done, look)
  } else {
    a_look_is_absorbed(cared, species, look, now)
  }

  prove after_visit(looked, species, acts[done..], now) == after_visit(start, species, acts, now)
  a_status_is_of_the_saved_pet(species, start, acts, now)
  a_status_is_of_the_saved_pet(species, looked.settled_by(species), acts[done..], now)
}

// Whether two lists have the same acts, with each one `delay` seconds later in the second.
pub spec fn is_delayed(acts: [Act], delayed: [Act], delay: Int) -> Bool {
  acts.size == delayed.size and every i in 0..acts.size {
    is_same_care(acts[i].care, delayed[i].care, delay) and delayed[i].at == acts[i].at + delay
  }
}

// Two bedtimes are the same care if their nights fall at the same ages.
spec fn is_same_care(care: Care, delayed: Care, delay: Int) -> Bool {
  if care is :set_bedtime(one) and delayed is :set_bedtime(other) {
    return one.length == other.length and (one.nightfall + delay - other.nightfall) % day == 0
  }

  care == delayed
}

// Two pets that start alike and get the same care, on any two dates, end with the same status,
// which includes the adult form.
pub proof fn the_date_changes_nothing(
  species: Species,
  one: Pet,
  other: Pet,
  acts: [Act],
  delayed: [Act],
  now: Time,
  delayed_now: Time,
) {
  require one.can_be_saved(species), other.can_be_saved(species)
  require one.life == other.life, one.form_tag == other.form_tag
  require is_delayed(acts, delayed, other.clock - one.clock)
  require delayed_now - now == other.clock - one.clock

  claim visit(species, one.pack(), acts, now).status
    == visit(species, other.pack(), delayed, delayed_now).status

  a_visit_is_saved(species, one, acts, now)
  a_visit_is_saved(species, other, delayed, delayed_now)
  delay_is_kept(species, one, other, acts, delayed)
}

// Two eggs that are laid on any two dates, and get the same care, grow into the same pet.
pub proof fn birthdays_change_nothing(
  species: Species,
  laid_at: Time,
  delayed_laid_at: Time,
  acts: [Act],
  delayed: [Act],
  now: Time,
  delayed_now: Time,
) {
  require is_delayed(acts, delayed, delayed_laid_at - laid_at)
  require delayed_now - now == delayed_laid_at - laid_at

  claim visit(species, lay_egg(species, laid_at), acts, now).status
    == visit(species, lay_egg(species, delayed_laid_at), delayed, delayed_now).status

  one = Pet { species_id: species.id, clock: laid_at }.settled_by(species)
  other = Pet { ..one, clock: delayed_laid_at }
  the_date_changes_nothing(species, one, other, acts, delayed, now, delayed_now)
}

// Once a visit has shown a form, the next shows it too, whether or not the clock is reset between.
pub proof fn a_form_is_for_life(
  species: Species,
  start: Pet,
  acts: [Act],
  now: Time,
  reset_to: Time,
  later_acts: [Act],
  later: Time,
) {
  require start.can_be_saved(species)

  spec first = visit(species, start.pack(), acts, now)
  spec reset = reset_clock(species, first.pet, reset_to)
  claim if first.status.form is not none {
    visit(species, first.pet, later_acts, later).status.form == first.status.form
      and visit(species, reset, later_acts, later).status.form == first.status.form
  }

  grown = after_visit(start, species, acts, now).settled_by(species)
  a_visit_is_saved(species, start, acts, now)
  settling_twice_is_settling_once(after_visit(start, species, acts, now), species)
  a_reset_changes_only_the_clock(species, grown, reset_to)
  if grown.life.stage == :adult {
    an_adult_shows_its_form(species, grown, later_acts, later)
    an_adult_shows_its_form(species, Pet { ..grown, clock: reset_to }, later_acts, later)
  }
}
