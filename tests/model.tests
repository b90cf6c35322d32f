// Whole visits, compared with the plain pet that ticks. The proofs share the package's idea of one
// second, and this doesn't.

import random
import ../forms { tag_of }
import ../keypet { Act, Care, everyday_care, lay_egg, reset_clock, visit }
import ../pet { Pet }
import ../screen
import ../species { EarnedForm, Form, Species }
import ./plain_visit
import ./samples { any_care, hasty_species }

// Its forms are in no order and may share a name, and a short life can earn any of them.
fn species_with_any_forms(edit rng: random.Rng) -> Species {
  var species = hasty_species(edit rng)
  stock = species.earned_forms.map(row => row.form) + [species.default_form]
  forms = List.filled_by(1 + rng.below(5), _ => {
    Form { name: stock[rng.below(4)].name, sprite: stock[rng.below(4)].sprite }
  })

  species.default_form = forms[0]
  species.earned_forms = forms[1..].map(form => {
    EarnedForm { most_mistakes: rng.below(8), least_games: rng.below(3), form }
  })

  species
}

test "visits match the plain pet, with unsorted acts, resets, updates and old saves" (seed: u64) {
  has_bedtimes = each(false, true)
  var rng = random.new(seed)
  for _ in 0..10 {
    var species = species_with_any_forms(edit rng)
    var model = Pet { species_id: species.id, clock: rng.below(1000) }
    model.life.is_departure_final = species.lifespan == 0
    var saved = lay_egg(species, model.clock), form_name: Text? = none
    var bedtime: Care = :remove_bedtime
    for _ in 0..20 {
      earliest = max(model.clock - 20, 0)
      now = earliest + rng.below(120)
      acts = List.filled_by(rng.below(6), _ => {
        at = earliest + rng.below(80)
        care = if has_bedtimes { any_care(edit rng, at) } else { everyday_care[rng.below(6)] }
        if care is not :set_bedtime(_) { return Act { at, care } }

        // An owner often sets the latest bedtime again.
        if rng.below(3) > 0 { bedtime = care }
        Act { at, care: bedtime }
      })

      seen = visit(species, saved, acts, now)
      expect seen.diary == plain_visit.visit(edit model, species, acts, now)

      form = plain_visit.form_of(model.life, species, form_name)
      if model.life.stage == :adult {
        form_name = form.name
        model.form_tag = tag_of(form.name)
      }

      expect seen.pet == model.pack()
      expect seen.status == plain_visit.status_of(model.life, species, form_name)
      expect seen.screen == screen.draw(model.life, species, form)

      saved = seen.pet
      if rng.below(8) == 0 { species = species_with_any_forms(edit rng) }
      if rng.below(16) == 0 {
        // This is how it would be after a save in format 1.
        (model.is_unsettled, model.form_tag, model.life.is_departure_final) = (true, none, false)
        (saved, form_name) = (model.pack(), none)
      }

      if rng.below(8) == 0 {
        model.clock = rng.below(1000)
        saved = reset_clock(species, saved, model.clock)
      }
    }
  }
}
