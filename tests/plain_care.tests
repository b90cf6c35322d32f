// The plain version of care.stet, which branches on the act and the pet's condition.

import ../bedtime { Nights }
import ../care { Care, Refusal }
import ../diary { Event }
import ../life { Life }
import ../species { Species }
import ./plain_ticking { is_night }

// Gives an act of care, which takes no time. Returns what the diary says of it.
pub fn give(edit life: Life, species: Species, care: Care, now: Int) -> List<Event> {
  if refusal(life, species, care) is some(reason) { return [:refused(care, reason)] }
  if is_already_so(life, care, now) { return [] }

  (was_asleep, had_grace) = (life.is_asleep, life.grace > 0)
  accept(edit life, species, care, now)
  var events: List<Event> = [:accepted(care)]
  if care is not :tuck_in | :wake and life.is_asleep != was_asleep {
    events.push(if life.is_asleep { :fell_asleep } else { :woke })
  }

  if had_grace and life.grace == 0 { events.push(:forgave) }
  events
}

// Whether an act sets the bedtime that the pet has, or removes one that it doesn't have.
fn is_already_so(life: Life, care: Care, now: Int) -> Bool {
  nights = life.nights else return care == :remove_bedtime
  :set_bedtime(bedtime) = care else return false
  nightfall = now - life.age + nights.first_nightfall
  bedtime.length == nights.length and (nightfall - bedtime.nightfall) % 86_400 == 0
}

fn accept(edit life: Life, species: Species, care: Care, now: Int) {
  had_needs = life.has_needs(species)
  match care {
    :feed => {
      life.hunger = max(life.hunger - species.appetite.meal, 0)
      life.is_digesting = true
    }
    :play => {
      life.fatigue = min(life.fatigue + species.sleep.game, species.sleep.exhausted_at)
      if life.stage != :adult and life.upbringing.games < 255 { life.upbringing.games += 1 }
    }
    :clean => life.messes = 0
    :medicine => {
      life.is_ill = false
      life.germs = 0
    }
    :tuck_in => life.is_asleep = true
    :wake => life.is_asleep = false
    :set_bedtime(bedtime) => {
      to_nightfall = (Int(bedtime.nightfall) - now).floor_mod(86_400)
      first_nightfall = (life.age + to_nightfall) % 86_400
      set_nights(edit life, Nights { first_nightfall, length: bedtime.length })
      return
    }
    :remove_bedtime => {
      set_nights(edit life, none)
      return
    }
  }

  if life.has_needs(species) { return }

  life.waiting = 0
  if had_needs { forgive(edit life) }
}

fn forgive(edit life: Life) {
  if life.grace == 0 or life.stage == :adult or life.upbringing.mistakes is 0 | 255 { return }

  life.upbringing.mistakes -= 1
  life.grace = 0
}

fn set_nights(edit life: Life, nights: Nights?) {
  was_night = is_night(life)
  life.nights = nights
  if life.stage == :egg { return }

  if is_night(life) and not was_night { life.is_asleep = true }
  if was_night and not is_night(life) { life.is_asleep = false }
}

fn refusal(life: Life, species: Species, care: Care) -> Refusal? {
  if life.has_departed(species) { return :departed }
  if life.stage == :egg and care is not :set_bedtime(_) | :remove_bedtime { return :unhatched }

  is_drowsy = life.fatigue >= species.sleep.drowsy_at
  match care {
    :feed | :play | :tuck_in if life.is_asleep => :asleep
    :feed if life.hunger < species.appetite.peckish_at => :full
    :play if life.is_ill => :ill
    :play if is_drowsy => :tired
    :tuck_in if not is_drowsy and not is_night(life) => :not_tired
    :clean if life.messes == 0 => :already_clean
    :medicine if not life.is_ill => :not_ill
    :wake if not life.is_asleep => :awake
    else => none
  }
}
