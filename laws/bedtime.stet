// Laws about the owner's nights. They go by what a status shows, and not by how nights are kept.

part of proved

pub spec fn leaves_the_bedtime(acts: [Act]) -> Bool {
  every act in acts { act.care is not :set_bedtime(_) | :remove_bedtime }
}

// From any moment of a night up to its morning, a pet uses up no patience or grace, doesn't call in
// vain and makes no mistake, whatever the table is and whatever other care it gets. It may forgive.
pub proof fn no_second_of_night_counts(species: Species, start: Pet, acts: [Act], now: Time) {
  require start.can_be_saved(species), leaves_the_bedtime(acts)

  spec was = visit(species, start.pack(), [], start.clock).status
  spec seen = visit(species, start.pack(), acts, now)
  claim if was.is_night
      and was.bedtime is some(night)
      and seen.status.age <= was.age + night.seconds_to_change {
    unpack(species, seen.pet).life.waiting <= start.life.waiting
      and (unpack(species, seen.pet).life.grace == start.life.grace
        or times_told(seen.diary, :forgave) > 0)
      and seen.status.upbringing.mistakes
        == was.upbringing.mistakes - times_told(seen.diary, :forgave)
      and not tells(seen.diary, :called_in_vain)
  }

  cared = after_acts(start, species, acts)
  a_visit_is_saved(species, start, acts, now)
  a_status_shows_the_night(species, start, [], start.clock)
  a_status_shows_the_night(species, start, acts, now)
  prove after_visit(start, species, [], start.clock) == start
  prove was.age == start.life.age and was.upbringing == start.life.upbringing
  end = after_visit(start, species, acts, now).life
  prove seen.status.age == end.age and seen.status.upbringing == end.upbringing
  acts_keep_the_nights(start, species, acts)
  night_acts_cost_nothing(start, species, acts)
  a_night_wait_costs_nothing(cared, species, now)
  if is_one_night(start.life, end) {
    prove is_one_night(start.life, cared.life)
    prove end.age == cared.life.age or is_one_night(cared.life, end)
    prove costs_nothing(seen.diary, start.life, end)
  }
}

// Setting, moving or removing a bedtime changes the nights and perhaps the pet's sleep. Its hunger,
// illness, patience and all else are as a look at that time would leave them.
pub proof fn a_bedtime_moves_no_meter(species: Species, start: Pet, act: Act) {
  require start.can_be_saved(species), act.care is :set_bedtime(_) | :remove_bedtime

  spec looked = unpack(species, visit(species, start.pack(), [], act.at).pet).life
  spec changed = unpack(species, visit(species, start.pack(), [act], act.at).pet).life
  claim changed == Life { ..looked, nights: changed.nights, is_asleep: changed.is_asleep }

  a_status_shows_the_night(species, start, [], act.at)
  a_status_shows_the_night(species, start, [act], act.at)
  a_lone_act_is_saved(species, start, act)
  prove after_visit(start, species, [], act.at) == ticked_until(start, species, act.at)
}

// What a diary says of setting and removing a bedtime.
pub spec fn bedtime_news(diary: [Entry]) -> [Event] {
  diary.map(entry => entry.event).filter(event => {
    event is :accepted(:set_bedtime(_)) | :accepted(:remove_bedtime)
  })
}

// The acts that leave a pet with other nights than it had, as a diary would tell of them.
pub spec fn bedtime_changes(start: Pet, species: Species, acts: [Act]) -> [Event] {
  last = acts.last() else return []
  earlier = acts[..acts.size - 1]
  before = after_acts(start, species, earlier).life.nights
  after = after_acts(start, species, acts).life.nights
  bedtime_changes(start, species, earlier) + only_if(after != before, :accepted(last.care))
}

// The diary tells of every act that changes the bedtime, in order, and of no other bedtime.
pub proof fn only_changes_of_bedtime_are_told(
  species: Species,
  start: Pet,
  acts: [Act],
  now: Time,
) {
  require start.can_be_saved(species)

  claim bedtime_news(visit(species, start.pack(), acts, now).diary)
    == bedtime_changes(start, species, acts)

  pet.unpacking_undoes_packing(start, species)
  acts_tell_of_bedtime(start, species, acts)
  a_wait_has_no_bedtime_news(after_acts(start, species, acts), species, now)
}

// A living pet's second bedtime is told unless its nights fall at the same times as the first's,
// and are as long.
pub proof fn the_same_bedtime_is_not_told(
  species: Species,
  start: Pet,
  first: Bedtime,
  set_at: Time,
  second: Bedtime,
  now: Time,
) {
  require start.can_be_saved(species)

  spec setting = Act { at: set_at, care: :set_bedtime(first) }
  spec again = Act { at: now, care: :set_bedtime(second) }
  spec seen = visit(species, visit(species, start.pack(), [setting], set_at).pet, [again], now)
  claim seen.status.has_departed
    or bedtime_news(seen.diary) == only_if(second != first, :accepted(again.care))

  ready = ticked_until(start, species, set_at)
  saved = after_visit(start, species, [setting], set_at).settled_by(species)
  a_visit_is_saved(species, start, [setting], set_at)
  a_visit_is_saved(species, saved, [again], now)
  a_lone_act_is_saved(species, start, setting)
  a_lone_act_is_saved(species, saved, again)
  only_changes_of_bedtime_are_told(species, saved, [again], now)
  later = ticked_until(saved, species, now)
  end = after_acts(saved, species, [again])
  prove seen.status.has_departed == later.life.has_departed(species)
  prove bedtime_changes(saved, species, [again])
    == only_if(end.life.nights != saved.life.nights, :accepted(again.care))

  // A living pet's clock and age move together, so both bedtimes are turned into ages alike.
  if not later.life.has_departed(species) {
    prove not ready.life.has_departed(species)
    prove later.clock - later.life.age == ready.clock - ready.life.age
    prove (end.life.nights == saved.life.nights) == (second == first)
  }
}

// Once a bedtime is set, it's night for a living pet just when the clock is less than a night's
// length past some nightfall. That lasts through later visits, under any table.
pub proof fn nights_follow_the_clock(
  species: Species,
  start: Pet,
  set_at: Time,
  nightfall: Int,
  length: NightLength,
  update: Species,
  acts: [Act],
  now: Time,
) {
  require start.can_be_saved(species), update.id == species.id, leaves_the_bedtime(acts)

  spec setting = Act { at: set_at, care: :set_bedtime(Bedtime(nightfall, length)) }
  spec seen = visit(update, visit(species, start.pack(), [setting], set_at).pet, acts, now)
  spec since_nightfall = ((unpack(update, seen.pet).clock - nightfall) % day + day) % day
  claim seen.status.has_departed or seen.status.is_night == (since_nightfall < length)

  saved = after_visit(start, species, [setting], set_at).settled_by(species)
  a_visit_is_saved(species, start, [setting], set_at)
  a_lone_act_is_saved(species, start, setting)
  a_visit_is_saved(update, saved, acts, now)
  acts_keep_the_nights(saved, update, acts)
  cared = after_acts(saved, update, acts)
  seconds_keep_the_nights(cared.life, update, now - cared.clock)
  a_status_shows_the_night(update, saved, acts, now)
  acts_keep_the_record(saved, update, acts)
  end = after_visit(saved, update, acts, now)
  prove seen.status.has_departed == end.life.has_departed(update)
  ready = ticked_until(start, species, set_at)

  // A living pet's clock and age move together, so nights that go by its age keep to the clock.
  if not end.life.has_departed(update) {
    prove not ready.life.has_departed(species)
    prove end.clock - end.life.age == ready.clock - ready.life.age
    prove end.life.nights == given(ready.life, species, setting.care, ready.clock).nights
    prove end.life.is_night() == (((end.clock - nightfall) % day + day) % day < length)
  }
}

// A hatched pet that's left alone sleeps from the next nightfall, and is awake at its morning.
pub proof fn a_pet_sleeps_through_the_night(species: Species, start: Pet, now: Time) {
  require start.can_be_saved(species), start.life.stage != :egg

  spec was = visit(species, start.pack(), [], start.clock).status
  spec status = visit(species, start.pack(), [], now).status
  claim if not was.is_night and was.bedtime is some(night) {
    nightfall = was.age + night.seconds_to_change
    morning = nightfall + night.length
    if nightfall <= status.age <= morning { status.is_asleep == (status.age < morning) }
  }

  a_visit_is_saved(species, start, [], now)
  a_status_shows_the_night(species, start, [], start.clock)
  prove after_visit(start, species, [], start.clock) == start
  seconds_of_sleep(start.life, species, now - start.clock)
}
