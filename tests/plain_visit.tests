// The plain version of a whole visit, which ticks up to each act and then gives it.

import ../keypet { Act, BedtimeStatus, Entry, Status, Time }
import ../life { Life }
import ../pet { Pet }
import ../species { EarnedForm, Form, Species }
import ./plain_care
import ./plain_ticking

// Returns the visit's diary.
pub fn visit(edit pet: Pet, species: Species, acts: [Act], now: Time) -> List<Entry> {
  var diary = List<Entry>()
  if pet.life.age >= species.lifespan and not pet.life.is_departure_final {
    pet.life.is_departure_final = true
    if not pet.is_unsettled {
      diary.push(Entry { at: pet.clock, age: pet.life.age, event: :departed })
    }
  }

  for act in acts {
    wait_until(edit pet, species, act.at, edit diary)
    for event in plain_care.give(edit pet.life, species, act.care, pet.clock) {
      diary.push(Entry { at: pet.clock, age: pet.life.age, event })
    }
  }

  wait_until(edit pet, species, now, edit diary)
  if diary.any(entry => entry.event == :departed) { pet.life.is_departure_final = true }
  pet.is_unsettled = false
  diary
}

fn wait_until(edit pet: Pet, species: Species, now: Time, edit diary: List<Entry>) {
  if now < pet.clock {
    diary.push(Entry { at: pet.clock, age: pet.life.age, event: :clock_behind(pet.clock - now) })
  }

  plain_ticking.tick_until(edit pet, species, now, edit diary)
}

// An adult keeps the name that it has, if the table has it too. Of the forms that are left to
// choose from, it takes the first that it has earned, or else the first.
pub fn form_of(life: Life, species: Species, name: Text?) -> Form {
  last = EarnedForm { most_mistakes: 255, least_games: 0, form: species.default_form }
  rows = species.earned_forms + [last]
  namesakes = rows.filter(row => name == row.form.name)
  choices = if namesakes.is_empty() { rows } else { namesakes }
  earned = choices
    .filter(row => life.upbringing.mistakes <= row.most_mistakes)
    .filter(row => life.upbringing.games >= row.least_games)
  if earned.is_empty() { choices[0].form } else { earned[0].form }
}

pub fn status_of(life: Life, species: Species, form_name: Text?) -> Status {
  Status {
    age: life.age,
    stage: life.stage,
    form: form_name,
    upbringing: life.upbringing,
    messes: life.messes,
    is_hungry: life.stage != :egg and life.hunger >= species.appetite.hungry_at,
    is_starving: life.stage != :egg and life.hunger >= species.appetite.starving_at,
    is_asleep: life.is_asleep,
    is_ill: life.is_ill,
    has_departed: life.is_departure_final,
    is_night: plain_ticking.is_night(life),
    bedtime: bedtime_of(life),
  }
}

fn bedtime_of(life: Life) -> BedtimeStatus? {
  nights = try life.nights
  var nightfall = nights.first_nightfall - 86_400
  while nightfall + nights.length <= life.age { nightfall += 86_400 }
  change = if life.age < nightfall { nightfall } else { nightfall + nights.length }
  BedtimeStatus { length: nights.length, seconds_to_change: change - life.age }
}
