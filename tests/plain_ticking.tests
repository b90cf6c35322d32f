// The plain version of life.stet, which lives one second at a time. It calls none of the package's
// code.

import ../diary { Entry, Event }
import ../life { Life, Stage }
import ../pet { Pet, Time }
import ../species { Level, Species }

pub fn tick_until(edit pet: Pet, species: Species, now: Time, edit diary: List<Entry>) {
  while pet.clock < now {
    pet.clock += 1
    for event in tick(edit pet.life, species) {
      diary.push(Entry { at: pet.clock, age: pet.life.age, event })
    }
  }
}

// Returns the second's events, in the diary's order.
pub fn tick(edit life: Life, species: Species) -> List<Event> {
  var events = List<Event>()
  if life.is_departure_final or life.age >= species.lifespan { return events }

  // The whole second goes by the condition that it began in.
  was = copy life
  life.age += 1
  grow(edit life, was, species, edit events)
  if was.stage != :egg {
    digest(edit life, was, species, edit events)
    sicken(edit life, was, species, edit events)
    call(edit life, was, species, edit events)
    tire(edit life, was, species, edit events)
  } else if life.stage != :egg {
    if life.hunger >= species.appetite.hungry_at { events.push(:got_hungry) }
    if starves(life, species) { events.push(:began_starving) }
    if is_night(life) { set_asleep(edit life, true, edit events) }
  }

  if life.age == species.lifespan { events.push(:departed) }
  events
}

fn grow(edit life: Life, was: Life, species: Species, edit events: List<Event>) {
  growth = species.growth
  (size, next) = match was.stage {
    :egg => (growth.egg_size, Stage.baby)
    :baby => (growth.baby_size, Stage.child)
    :child => (growth.child_size, Stage.adult)
    :adult => return
  }

  is_ailing = was.stage != :egg and (starves(was, species) or was.is_ill)
  raise(edit life.growth, if is_ailing { growth.ailing_rate } else { growth.thriving_rate }, size)
  if life.growth >= size {
    life.stage = next
    life.growth = 0
    events.push(:grew(next))
  }
}

fn digest(edit life: Life, was: Life, species: Species, edit events: List<Event>) {
  appetite = species.appetite
  rate = if was.is_asleep { appetite.asleep_rate } else { appetite.awake_rate }
  raise(edit life.hunger, rate, appetite.starving_at)
  if was.hunger < appetite.hungry_at <= life.hunger { events.push(:got_hungry) }
  if was.hunger < appetite.starving_at <= life.hunger { events.push(:began_starving) }

  if not was.is_digesting { return }
  raise(edit life.digestion, 1, appetite.digestion_seconds)
  if life.digestion < appetite.digestion_seconds { return }

  life.is_digesting = false
  life.digestion = 0
  if life.messes < 3 {
    life.messes += 1
    events.push(:made_mess)
  }
}

fn sicken(edit life: Life, was: Life, species: Species, edit events: List<Event>) {
  if was.is_ill { return }

  health = species.health
  for _ in 0..was.messes { raise(edit life.germs, health.rate_per_mess, health.ill_at) }
  if starves(was, species) {
    raise(edit life.germs, health.starving_rate, health.ill_at)
  } else if was.messes == 0 {
    rate = if was.is_asleep { health.asleep_recovery_rate } else { health.awake_recovery_rate }
    lower(edit life.germs, rate)
  }

  if life.germs >= health.ill_at {
    life.is_ill = true
    events.push(:fell_ill)
  }
}

fn call(edit life: Life, was: Life, species: Species, edit events: List<Event>) {
  if is_night(was) { return }

  is_needy = was.hunger >= species.appetite.hungry_at or was.is_ill or was.messes > 0
  if is_needy and not was.is_asleep {
    raise(edit life.waiting, 1, species.patience_seconds)
    if life.grace > 0 { life.grace -= 1 }
  }

  if life.waiting < species.patience_seconds { return }

  life.waiting = 0
  life.grace = 3601  // It's too late after an hour and a second.
  if was.stage != :adult and was.upbringing.mistakes < 255 { life.upbringing.mistakes += 1 }
  events.push(:called_in_vain)
}

fn tire(edit life: Life, was: Life, species: Species, edit events: List<Event>) {
  sleep = species.sleep
  is_nightfall = is_night(life) and not is_night(was)
  is_morning = is_night(was) and not is_night(life)
  if was.is_asleep {
    rate = if starves(was, species) { sleep.starving_resting_rate } else { sleep.resting_rate }
    lower(edit life.fatigue, rate)
    if is_morning or (life.fatigue == 0 and not is_night(life)) {
      set_asleep(edit life, false, edit events)
    }
  } else {
    rate = if was.is_ill { sleep.ill_tiring_rate } else { sleep.tiring_rate }
    raise(edit life.fatigue, rate, sleep.exhausted_at)
    if is_nightfall or life.fatigue >= sleep.exhausted_at {
      set_asleep(edit life, true, edit events)
    }
  }
}

fn set_asleep(edit life: Life, is_asleep: Bool, edit events: List<Event>) {
  if is_asleep != life.is_asleep {
    events.push(if is_asleep { :fell_asleep } else { :woke })
  }

  life.is_asleep = is_asleep
}

pub fn is_night(life: Life) -> Bool {
  nights = life.nights else return false
  today = life.age / 86_400 * 86_400 + nights.first_nightfall
  nightfall = if today <= life.age { today } else { today - 86_400 }
  life.age < nightfall + nights.length
}

fn starves(life: Life, species: Species) -> Bool { life.hunger >= species.appetite.starving_at }

fn raise(edit level: Level, points: Int, limit: Level) {
  if level < limit { level = min(level + points, limit) }
}

fn lower(edit level: Level, points: Int) { level = max(level - points, 0) }
