// Inputs that several tests share.

import random
import ../life { Life }
import ../species { Appetite, Sleep, Species }

pub const hour = 3600
pub const day = 24 * hour

// Returns a species that lives in minutes, so that its thresholds often fall in the same second.
// Any of its rates and thresholds may be 0.
pub fn hasty_species(edit rng: random.Rng) -> Species {
  hungry_at = rng.below(60)
  Species {
    lifespan: rng.below(1500),
    appetite: Appetite {
      awake_rate: rng.below(6),
      asleep_rate: rng.below(4),
      hungry_at,
      starving_at: hungry_at + rng.below(60),
    },
    sleep: Sleep {
      tiring_rate: rng.below(6),
      resting_rate: rng.below(8),
      starving_resting_rate: rng.below(6),
      exhausted_at: rng.below(100),
    },
  }
}

// Returns a life on the scale of a hasty species. Its meters may be past their limits.
pub fn any_life(edit rng: random.Rng) -> Life {
  Life {
    age: rng.below(100),
    hunger: rng.below(100),
    fatigue: rng.below(100),
    is_asleep: rng.below(2) == 1,
  }
}
