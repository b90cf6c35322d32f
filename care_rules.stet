// When a pet refuses an act of care, and what an act does if it's accepted. `give` is proved to
// follow these rules, so they mustn't use its table or its helpers.

part of care

// Why a pet would refuse an act, if it would.
pub spec fn objection(life: Life, species: Species, care: Care) -> Refusal? {
  if life.is_departure_final or life.age >= species.lifespan { return :departed }
  if care is :set_bedtime(_) | :remove_bedtime { return none }
  if life.stage == :egg { return :unhatched }

  match care {
    :feed | :play | :tuck_in if life.is_asleep => :asleep
    :feed if life.hunger < species.appetite.peckish_at => :full
    :play if life.is_ill => :ill
    :play if life.fatigue >= species.sleep.drowsy_at => :tired
    :tuck_in if life.fatigue < species.sleep.drowsy_at and not life.is_night() => :not_tired
    :clean if life.messes == 0 => :already_clean
    :medicine if not life.is_ill => :not_ill
    :wake if not life.is_asleep => :awake
    else => none
  }
}

// Whether an act gives a living pet the bedtime that it already has, or removes one when it has
// none. The diary leaves such an act out.
pub spec fn keeps_the_bedtime(life: Life, species: Species, care: Care, now: Time) -> Bool {
  care is :set_bedtime(_) | :remove_bedtime
    and objection(life, species, care) is none
    and effect(life, species, care, now).nights == life.nights
}

// What the diary says of any other act.
pub spec fn response(life: Life, species: Species, care: Care) -> Event {
  match objection(life, species, care) {
    some(reason) => :refused(care, reason)
    none => :accepted(care)
  }
}

// What the diary says right after that. Tucking in and waking speak for themselves.
pub spec fn sequel(life: Life, species: Species, care: Care, now: Time) -> [Event] {
  if care is :tuck_in | :wake { return [] }

  after = given(life, species, care, now)
  only_if(after.is_asleep and not life.is_asleep, :fell_asleep)
    + only_if(life.is_asleep and not after.is_asleep, :woke)
    + only_if(forgives(life, species, care, now), :forgave)
}

// Whether an act meets the last of a young pet's needs, in time to take back a mistake.
spec fn forgives(life: Life, species: Species, care: Care, now: Time) -> Bool {
  objection(life, species, care) is none
    and not is_content(life, species)
    and is_content(effect(life, species, care, now), species)
    and life.grace > 0
    and life.stage != :adult
    and 1 <= life.upbringing.mistakes <= 254
}

spec fn is_content(life: Life, species: Species) -> Bool {
  life.hunger < species.appetite.hungry_at and not life.is_ill and life.messes == 0
}

// The life after an act, which is given when the clock reads `now`.
pub spec fn given(life: Life, species: Species, care: Care, now: Time) -> Life {
  if objection(life, species, care) is not none { return life }

  after = effect(life, species, care, now)
  if care is :set_bedtime(_) | :remove_bedtime { return after }

  if forgives(life, species, care, now) {
    upbringing = Upbringing { ..after.upbringing, mistakes: life.upbringing.mistakes - 1 }
    return Life { ..after, waiting: 0, grace: 0, upbringing }
  }

  if is_content(after, species) { Life { ..after, waiting: 0 } } else { after }
}

spec fn effect(life: Life, species: Species, care: Care, now: Time) -> Life {
  Species { appetite, sleep, .. } = species
  match care {
    :feed => Life { ..life, hunger: max(life.hunger - appetite.meal, 0), is_digesting: true }
    :play => {
      games = min(life.upbringing.games + Int(life.stage != :adult), 255)
      fatigue = min(life.fatigue + sleep.game, sleep.exhausted_at)
      Life { ..life, fatigue, upbringing: Upbringing { ..life.upbringing, games } }
    }
    :clean => Life { ..life, messes: 0 }
    :medicine => Life { ..life, is_ill: false, germs: 0 }
    :tuck_in => Life { ..life, is_asleep: true }
    :wake => Life { ..life, is_asleep: false }
    :set_bedtime(bedtime) => {
      laid_at = now - life.age
      first_nightfall = ((bedtime.nightfall - laid_at) % day + day) % day
      with_nights(life, Nights { first_nightfall, length: bedtime.length })
    }
    :remove_bedtime => with_nights(life, none)
  }
}

spec fn with_nights(life: Life, nights: Nights?) -> Life {
  after = Life { ..life, nights }
  if life.stage == :egg { return after }
  if after.is_night() and not life.is_night() { return Life { ..after, is_asleep: true } }
  if life.is_night() and not after.is_night() { return Life { ..after, is_asleep: false } }
  after
}
