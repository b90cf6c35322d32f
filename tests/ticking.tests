// The plain version: a pet that lives one second at a time. It calls none of the package's code.

import ../life { Life, Stage }
import ../species { Level, Species }

pub fn tick(edit life: Life, species: Species) {
  if life.age >= species.lifespan { return }
  life.age += 1

  // The whole second goes by the condition that it began in.
  was = copy life
  was_starving = was.hunger >= species.appetite.starving_at
  if was.stage == :egg {
    grow(edit life, species, species.growth.thriving_rate)
    return
  }

  Species { appetite, sleep, health, growth, .. } = species
  if was.is_asleep {
    raise(edit life.hunger, appetite.asleep_rate, appetite.starving_at)
    resting = if was_starving { sleep.starving_resting_rate } else { sleep.resting_rate }
    lower(edit life.fatigue, resting)
    if life.fatigue == 0 { life.is_asleep = false }
  } else {
    raise(edit life.hunger, appetite.awake_rate, appetite.starving_at)
    tiring = if was.is_ill { sleep.ill_tiring_rate } else { sleep.tiring_rate }
    raise(edit life.fatigue, tiring, sleep.exhausted_at)
    if life.fatigue >= sleep.exhausted_at { life.is_asleep = true }
  }

  if was.is_digesting {
    raise(edit life.digestion, 1, appetite.digestion_seconds)
    if life.digestion >= appetite.digestion_seconds {
      life.is_digesting = false
      life.digestion = 0
      life.messes = min(life.messes + 1, 3)
    }
  }

  if not was.is_ill {
    for _ in 0..was.messes { raise(edit life.germs, health.rate_per_mess, health.ill_at) }
    if was_starving {
      raise(edit life.germs, health.starving_rate, health.ill_at)
    } else if was.is_asleep and was.messes == 0 {
      lower(edit life.germs, health.recovery_rate)
    }

    if life.germs >= health.ill_at { life.is_ill = true }
  }

  if not was.is_asleep and (was.hunger >= appetite.hungry_at or was.is_ill or was.messes > 0) {
    raise(edit life.waiting, 1, species.patience_seconds)
  }

  if life.waiting >= species.patience_seconds {
    life.waiting = 0
    if was.stage != :adult and was.upbringing.mistakes < 255 { life.upbringing.mistakes += 1 }
  }

  grow(
    edit life,
    species,
    if was_starving or was.is_ill { growth.ailing_rate } else { growth.thriving_rate },
  )
}

fn grow(edit life: Life, species: Species, points: Int) {
  (size, next) = match life.stage {
    :egg => (species.growth.egg_size, Stage.baby)
    :baby => (species.growth.baby_size, Stage.child)
    :child => (species.growth.child_size, Stage.adult)
    :adult => return
  }

  raise(edit life.growth, points, size)
  if life.growth >= size {
    life.stage = next
    life.growth = 0
  }
}

fn raise(edit level: Level, points: Int, limit: Level) {
  if level < limit { level = min(level + points, limit) }
}

fn lower(edit level: Level, points: Int) { level = max(level - points, 0) }
