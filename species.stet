// The table that describes a species.
//
// A pet is a handful of meters. Each moves by some points every second, at a rate that depends on
// the others, and something happens when it reaches a threshold. This table has those numbers.

pub module

import ./sprite { Sprite }

// A number of points on a meter. A saved pet has 24 bits for each meter.
pub type Level = Int where 0 <= it < 1 << 24

// Points per second. A meter whose rate is 0 stands still.
pub type Rate = Int where 0 <= it <= 255

// Seconds since the egg was laid. A saved pet has 32 bits for them, which is 136 years.
pub type Age = Int where 0 <= it < 1 << 32

// A count of games or of care mistakes. It stops at 255.
pub type Tally = Int where 0 <= it <= 255

pub data Species {
  id: u16,  // This is saved with each pet, so that it can't be run by another species' table.
  lifespan: Age,
  patience_seconds: Level,  // A call that goes unanswered for this long is a care mistake.
  appetite: Appetite,
  sleep: Sleep,
  health: Health,
  growth: Growth,
  egg: Sprite,
  baby: Sprite,
  child: Sprite,
  earned_forms: List<EarnedForm>,  // The pet grows into the first of these that it has earned.
  default_form: Form,              // If it has earned none, it grows into this.
} where patience_seconds >= 1

// Hunger rises until the pet is starving.
pub data Appetite {
  awake_rate: Rate,
  asleep_rate: Rate,
  peckish_at: Level,  // Below this, the pet refuses food.
  hungry_at: Level,
  starving_at: Level,
  meal: Level,               // The hunger that a meal takes off.
  digestion_seconds: Level,  // How long after a meal the pet leaves a mess.
} where peckish_at <= hungry_at <= starving_at

// Fatigue rises until the pet falls asleep exhausted, and then falls until it wakes at 0.
pub data Sleep {
  tiring_rate: Rate,
  ill_tiring_rate: Rate,
  resting_rate: Rate,
  starving_resting_rate: Rate,
  drowsy_at: Level,  // From here on, the pet won't play and can be tucked in.
  exhausted_at: Level,
  game: Level,  // The fatigue that a game adds.
} where drowsy_at <= exhausted_at

// Germs rise with each mess and with starvation, until the pet falls ill. With neither of those,
// they fall. Once it's ill, only medicine helps.
pub data Health {
  rate_per_mess: Rate,
  starving_rate: Rate,
  awake_recovery_rate: Rate,
  asleep_recovery_rate: Rate,
  ill_at: Level,
}

// Growth starts from 0 in each stage, and the pet moves on when it reaches that stage's size. It
// grows at the ailing rate while it's starving or ill.
pub data Growth {
  thriving_rate: Rate,
  ailing_rate: Rate,
  egg_size: Level,
  baby_size: Level,
  child_size: Level,
}

// An adult keeps its form by name, so an update that renames a form drops it.
pub data Form { name: Text, sprite: Sprite }

// An adult form, and the care that earns it. With `most_mistakes` at 255, any number is allowed.
pub data EarnedForm { most_mistakes: Tally, least_games: Tally, form: Form }

// The care that a pet received before it grew up.
pub data Upbringing { mistakes: Tally = 0, games: Tally = 0 }

internal fn EarnedForm.is_earned_by(self, upbringing: Upbringing) -> Bool {
  upbringing.mistakes <= @most_mistakes and upbringing.games >= @least_games
}

pub fn Species.adult_form(self, upbringing: Upbringing) -> read Form {
  claim result == @form_for(upbringing)

  for earned in @earned_forms {
    if earned.is_earned_by(upbringing) { return earned.form }
  }

  @default_form
}

// The first form in the table that an upbringing earns, or else the default.
pub spec fn Species.form_for(self, upbringing: Upbringing) -> Form {
  first = @earned_forms.find_where(earned => {
    earned.most_mistakes >= upbringing.mistakes and earned.least_games <= upbringing.games
  })

  if first is some(index) { @earned_forms[index].form } else { @default_form }
}

// Fewer mistakes or more games never leave a pet with a form from further down the table.
pub proof fn better_care_never_loses_a_form(
  species: Species,
  worse: Upbringing,
  better: Upbringing,
  rank: Size,
) {
  require better.mistakes <= worse.mistakes, better.games >= worse.games
  require rank < species.earned_forms.size
  require worse.mistakes <= species.earned_forms[rank].most_mistakes
  require worse.games >= species.earned_forms[rank].least_games

  claim any index in 0..=rank {
    species.adult_form(better) == species.earned_forms[index].form
  }
}
