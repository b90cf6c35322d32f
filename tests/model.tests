// Whole visits, compared with the plain pet that ticks. The proofs share the package's idea of one
// second, and this doesn't.

import random
import ../forms { tag_of }
import ../keypet {
  Act, BedtimeStatus, Care, Entry, Status, Time, everyday_care, lay_egg, reset_clock, visit,
}
import ../life { Life }
import ../pet { Pet }
import ../screen
import ../species { EarnedForm, Form, Species }
import ./plain_care
import ./samples { any_care, hasty_species }
import ./ticking

fn wait_until(edit pet: Pet, species: Species, now: Time, edit diary: List<Entry>) {
  if now < pet.clock {
    diary.push(Entry { at: pet.clock, age: pet.life.age, event: :clock_behind(pet.clock - now) })
  }

  ticking.tick_until(edit pet, species, now, edit diary)
}

fn plain_visit(edit pet: Pet, species: Species, acts: [Act], now: Time) -> List<Entry> {
  var diary = List<Entry>()
  if pet.life.age >= species.lifespan and not pet.life.is_departure_final {
    pet.life.is_departure_final = true
    if not pet.is_unsettled {
      diary.push(Entry { at: pet.clock, age: pet.life.age, event: :departed })
    }
  }

  for act in acts {
    wait_until(edit pet, species, act.at, edit diary)
    for event in plain_care.give(edit pet.life, species, act.care, pet.clock) {
      diary.push(Entry { at: pet.clock, age: pet.life.age, event })
    }
  }

  wait_until(edit pet, species, now, edit diary)
  if diary.any(entry => entry.event == :departed) { pet.life.is_departure_final = true }
  pet.is_unsettled = false
  diary
}

// An adult keeps the name that it has, if the table has it too. Of the forms that are left to
// choose from, it takes the first that it has earned, or else the first.
fn plain_form(life: Life, species: Species, name: Text?) -> Form {
  last = EarnedForm { most_mistakes: 255, least_games: 0, form: species.default_form }
  rows = species.earned_forms + [last]
  namesakes = rows.filter(row => name == row.form.name)
  choices = if namesakes.is_empty() { rows } else { namesakes }
  earned = choices
    .filter(row => life.upbringing.mistakes <= row.most_mistakes)
    .filter(row => life.upbringing.games >= row.least_games)
  if earned.is_empty() { choices[0].form } else { earned[0].form }
}

fn plain_status(life: Life, species: Species, form_name: Text?) -> Status {
  Status {
    age: life.age,
    stage: life.stage,
    form: form_name,
    upbringing: life.upbringing,
    messes: life.messes,
    is_hungry: life.stage != :egg and life.hunger >= species.appetite.hungry_at,
    is_starving: life.stage != :egg and life.hunger >= species.appetite.starving_at,
    is_asleep: life.is_asleep,
    is_ill: life.is_ill,
    has_departed: life.is_departure_final,
    is_night: ticking.is_night(life),
    bedtime: plain_bedtime(life),
  }
}

fn plain_bedtime(life: Life) -> BedtimeStatus? {
  nights = try life.nights
  var nightfall = nights.first_nightfall - 86_400
  while nightfall + nights.length <= life.age { nightfall += 86_400 }
  change = if life.age < nightfall { nightfall } else { nightfall + nights.length }
  BedtimeStatus { length: nights.length, seconds_to_change: change - life.age }
}

// Its forms are in no order and may share a name, and a short life can earn any of them.
fn species_with_any_forms(edit rng: random.Rng) -> Species {
  var species = hasty_species(edit rng)
  stock = species.earned_forms.map(row => row.form) + [species.default_form]
  forms = List.filled_by(1 + rng.below(5), _ => {
    Form { name: stock[rng.below(4)].name, sprite: stock[rng.below(4)].sprite }
  })

  species.default_form = forms[0]
  species.earned_forms = forms[1..].map(form => {
    EarnedForm { most_mistakes: rng.below(8), least_games: rng.below(3), form }
  })

  species
}

test "visits match the plain pet, with unsorted acts, resets, updates and old saves" (seed: u64) {
  has_bedtimes = each(false, true)
  var rng = random.new(seed)
  for _ in 0..10 {
    var species = species_with_any_forms(edit rng)
    var model = Pet { species_id: species.id, clock: rng.below(1000) }
    model.life.is_departure_final = species.lifespan == 0
    var saved = lay_egg(species, model.clock), form_name: Text? = none
    var bedtime: Care = :remove_bedtime
    for _ in 0..20 {
      earliest = max(model.clock - 20, 0)
      now = earliest + rng.below(120)
      acts = List.filled_by(rng.below(6), _ => {
        at = earliest + rng.below(80)
        care = if has_bedtimes { any_care(edit rng, at) } else { everyday_care[rng.below(6)] }
        if care is not :set_bedtime(_) { return Act { at, care } }

        // An owner often sets the latest bedtime again.
        if rng.below(3) > 0 { bedtime = care }
        Act { at, care: bedtime }
      })

      seen = visit(species, saved, acts, now)
      expect seen.diary == plain_visit(edit model, species, acts, now)

      form = plain_form(model.life, species, form_name)
      if model.life.stage == :adult {
        form_name = form.name
        model.form_tag = tag_of(form.name)
      }

      expect seen.pet == model.pack()
      expect seen.status == plain_status(model.life, species, form_name)
      expect seen.screen == screen.draw(model.life, species, form)

      saved = seen.pet
      if rng.below(8) == 0 { species = species_with_any_forms(edit rng) }
      if rng.below(16) == 0 {
        // This is how it would be after a save in format 1.
        (model.is_unsettled, model.form_tag, model.life.is_departure_final) = (true, none, false)
        (saved, form_name) = (model.pack(), none)
      }

      if rng.below(8) == 0 {
        model.clock = rng.below(1000)
        saved = reset_clock(species, saved, model.clock)
      }
    }
  }
}
