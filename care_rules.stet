// When a pet refuses an act of care, and what an act does if it's accepted. `give` is proved to
// follow these rules, so they mustn't use its table or its helpers.

part of care

// Why a pet would refuse an act, if it would.
pub spec fn objection(life: Life, species: Species, care: Care) -> Refusal? {
  if life.is_departure_final or life.age >= species.lifespan { return :departed }
  if life.stage == :egg { return :unhatched }

  match care {
    :feed | :play | :tuck_in if life.is_asleep => :asleep
    :feed if life.hunger < species.appetite.peckish_at => :full
    :play if life.is_ill => :ill
    :play if life.fatigue >= species.sleep.drowsy_at => :tired
    :tuck_in if life.fatigue < species.sleep.drowsy_at => :not_tired
    :clean if life.messes == 0 => :already_clean
    :medicine if not life.is_ill => :not_ill
    :wake if not life.is_asleep => :awake
    else => none
  }
}

// What the diary says of an act.
pub spec fn response(life: Life, species: Species, care: Care) -> Event {
  match objection(life, species, care) {
    some(reason) => :refused(care, reason)
    none => :accepted(care)
  }
}

// The life after an act.
pub spec fn given(life: Life, species: Species, care: Care) -> Life {
  if objection(life, species, care) is not none { return life }

  after = effect(life, species, care)
  is_content = after.hunger < species.appetite.hungry_at and not after.is_ill and after.messes == 0
  if is_content { Life { ..after, waiting: 0 } } else { after }
}

spec fn effect(life: Life, species: Species, care: Care) -> Life {
  Species { appetite, sleep, .. } = species
  match care {
    :feed => Life { ..life, hunger: max(life.hunger - appetite.meal, 0), is_digesting: true }
    :play => {
      games = min(life.upbringing.games + Int(life.stage != :adult), 255)
      fatigue = min(life.fatigue + sleep.game, sleep.exhausted_at)
      Life { ..life, fatigue, upbringing: Upbringing { ..life.upbringing, games } }
    }
    :clean => Life { ..life, messes: 0 }
    :medicine => Life { ..life, is_ill: false, germs: 0 }
    :tuck_in => Life { ..life, is_asleep: true }
    :wake => Life { ..life, is_asleep: false }
  }
}
