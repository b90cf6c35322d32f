// The plain version: a pet that lives one second at a time. It calls none of the package's code.

import ../life { Life }
import ../species { Level, Species }

pub fn tick(edit life: Life, species: Species) {
  if life.age >= species.lifespan { return }
  life.age += 1

  Species { appetite, sleep, .. } = species
  was_starving = life.hunger >= appetite.starving_at
  if life.is_asleep {
    raise(edit life.hunger, appetite.asleep_rate, appetite.starving_at)
    lower(
      edit life.fatigue,
      if was_starving { sleep.starving_resting_rate } else { sleep.resting_rate },
    )
    if life.fatigue == 0 { life.is_asleep = false }
  } else {
    raise(edit life.hunger, appetite.awake_rate, appetite.starving_at)
    raise(edit life.fatigue, sleep.tiring_rate, sleep.exhausted_at)
    if life.fatigue >= sleep.exhausted_at { life.is_asleep = true }
  }
}

fn raise(edit level: Level, points: Int, limit: Level) {
  if level < limit { level = min(level + points, limit) }
}

fn lower(edit level: Level, points: Int) { level = max(level - points, 0) }
