// Random species, lives and acts, for the tests that draw their inputs.

import random
import ../bedtime { Bedtime, NightLength, Nights }
import ../care { Care, everyday_care }
import ../life { Life, Stage }
import ../species { Appetite, Growth, Health, Level, Sleep, Species, Upbringing }
import ../stock { pufflet }
import ./helpers { day, hour }

// Returns a species that lives in minutes, so that its thresholds often fall in the same second.
// Any of its rates and thresholds may be 0.
pub fn hasty_species(edit rng: random.Rng) -> Species {
  hungry_at = rng.below(60)
  exhausted_at = rng.below(100)
  Species {
    ..pufflet,
    lifespan: rng.below(1500),
    patience_seconds: 1 + rng.below(40),
    appetite: Appetite {
      awake_rate: rng.below(6),
      asleep_rate: rng.below(4),
      peckish_at: rng.below(hungry_at + 1),
      hungry_at,
      starving_at: hungry_at + rng.below(60),
      meal: rng.below(80),
      digestion_seconds: rng.below(30),
    },
    sleep: Sleep {
      tiring_rate: rng.below(6),
      ill_tiring_rate: rng.below(8),
      resting_rate: rng.below(8),
      starving_resting_rate: rng.below(6),
      drowsy_at: rng.below(exhausted_at + 1),
      exhausted_at,
      game: rng.below(20),
    },
    health: Health {
      rate_per_mess: rng.below(4),
      starving_rate: rng.below(4),
      awake_recovery_rate: rng.below(3),
      asleep_recovery_rate: rng.below(4),
      ill_at: rng.below(200),
    },
    growth: Growth {
      thriving_rate: rng.below(6),
      ailing_rate: rng.below(3),
      egg_size: rng.below(20),
      baby_size: rng.below(150),
      child_size: rng.below(250),
    },
  }
}

// Returns a life on the scale of a hasty species. Its meters may be past their limits.
pub fn any_life(edit rng: random.Rng) -> Life {
  Life {
    age: rng.below(100),
    hunger: rng.below(100),
    fatigue: rng.below(100),
    digestion: rng.below(30),
    germs: rng.below(100),
    growth: rng.below(100),
    waiting: rng.below(30),
    grace: [0, rng.below(30), rng.below(3602)][rng.below(3)],
    upbringing: Upbringing { mistakes: rng.below(256), games: rng.below(256) },
    stage: Stage.all[rng.below(4)],
    messes: rng.below(4),
    is_asleep: rng.below(2) == 1,
    is_digesting: rng.below(2) == 1,
    is_ill: rng.below(4) == 0,
    is_departure_final: rng.below(20) == 0,
  }
}

// Returns such a life with a bedtime, whose nightfall or morning comes within minutes.
pub fn any_life_with_nights(edit rng: random.Rng) -> Life {
  length = any_night_length(edit rng)
  first_nightfall = (rng.below(300) - rng.below(2) * length).floor_mod(day)
  Life { ..any_life(edit rng), nights: Nights { first_nightfall, length } }
}

// Returns any act. If it sets a bedtime, nightfall or morning is within a minute or so of `now`.
pub fn any_care(edit rng: random.Rng, now: Int) -> Care {
  length = any_night_length(edit rng)
  nightfall = now + rng.between(-30, 90) - rng.below(2) * length + rng.between(-2, 2) * day
  match rng.below(9) {
    0 | 1 => :set_bedtime(Bedtime(nightfall, length))
    2 => :remove_bedtime
    else => everyday_care[rng.below(everyday_care.size)]
  }
}

fn any_night_length(edit rng: random.Rng) -> NightLength {
  [hour, 12 * hour, rng.between(hour, 12 * hour)][rng.below(3)]
}

// Returns a species whose numbers are often at the ends of their ranges.
pub fn extreme_species(edit rng: random.Rng) -> Species {
  (hungry_at, exhausted_at) = (extreme_level(edit rng), extreme_level(edit rng))
  rates = List.filled_by(12, _ => [0, 1, 255, rng.below(256)][rng.below(4)])
  Species {
    ..pufflet,
    lifespan: (1 << 32) - 1,
    patience_seconds: max(extreme_level(edit rng), 1),
    appetite: Appetite {
      awake_rate: rates[0],
      asleep_rate: rates[1],
      peckish_at: rng.below(hungry_at + 1),
      hungry_at,
      starving_at: max(hungry_at, extreme_level(edit rng)),
      meal: extreme_level(edit rng),
      digestion_seconds: extreme_level(edit rng),
    },
    sleep: Sleep {
      tiring_rate: rates[2],
      ill_tiring_rate: rates[3],
      resting_rate: rates[4],
      starving_resting_rate: rates[5],
      drowsy_at: rng.below(exhausted_at + 1),
      exhausted_at,
      game: extreme_level(edit rng),
    },
    health: Health {
      rate_per_mess: rates[6],
      starving_rate: rates[7],
      awake_recovery_rate: rates[8],
      asleep_recovery_rate: rates[9],
      ill_at: extreme_level(edit rng),
    },
    growth: Growth {
      thriving_rate: rates[10],
      ailing_rate: rates[11],
      egg_size: extreme_level(edit rng),
      baby_size: extreme_level(edit rng),
      child_size: extreme_level(edit rng),
    },
  }
}

pub fn extreme_level(edit rng: random.Rng) -> Level {
  [0, 1, (1 << 24) - 1, (1 << 24) - 1, rng.below(1 << 24), rng.below(1 << 24)][rng.below(6)]
}
