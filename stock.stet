// Species that are ready to use, and tables to copy for your own.

pub module

import ./species { Appetite, Sleep, Species }

const hour = 3600
const day = 24 * hour

// Each threshold is written as a usual rate, times how long it takes to get there at that rate.
pub const pufflet: Species = Species {
  lifespan: 3650 * day,
  appetite: Appetite {
    awake_rate: 4,
    asleep_rate: 1,
    hungry_at: 4 * 5 * hour,
    starving_at: 4 * 18 * hour,
  },
  sleep: Sleep {
    tiring_rate: 2,
    resting_rate: 4,
    starving_resting_rate: 3,
    exhausted_at: 2 * 16 * hour,
  },
}
