// A pet's meters, and the jumps that move them.
//
// In each second, every meter moves at the speed that the pet's condition set when the second
// began, and then the pet reacts to any threshold that was reached. Its condition only changes at a
// threshold, so all the seconds up to the next one can be taken with one multiplication per meter.
//
// Nothing here knows the date. A life is measured from the moment that its egg was laid.

import ./meter { Speed, fallen, risen, seconds_to_cover }
import ./species { Age, Level, Species }

pub data Life { age: Age = 0, hunger: Level = 0, fatigue: Level = 0, is_asleep: Bool = false }

pub fn Life.has_departed(self, species: Species) -> Bool { @age >= species.lifespan }
pub fn Life.is_hungry(self, species: Species) -> Bool { @hunger >= species.appetite.hungry_at }
pub fn Life.is_starving(self, species: Species) -> Bool { @hunger >= species.appetite.starving_at }

// Lives through some seconds, or through as many as are left of the lifespan.
pub fn Life.pass(edit self, species: Species, seconds: Int) {
  require seconds >= 0

  end = @age + min(seconds, species.lifespan - @age)
  while @age < end {
    speeds = @speeds(species)
    span = @seconds_to_threshold(species, speeds, end - @age)
    self = @drifted(species, speeds, span).reacted(species)
  }
}

// How fast each meter moves. Fatigue falls while the pet is asleep.
data Speeds { hunger: Speed, fatigue: Speed }

// This is where the meters interlock.
fn Life.speeds(self, species: Species) -> Speeds {
  Species { appetite, sleep, .. } = species
  resting = if @is_starving(species) { sleep.starving_resting_rate } else { sleep.resting_rate }
  Speeds {
    hunger: if @is_asleep { appetite.asleep_rate } else { appetite.awake_rate },
    fatigue: if @is_asleep { resting } else { sleep.tiring_rate },
  }
}

// Returns the seconds until any meter reaches a threshold, or `most` if that's sooner.
fn Life.seconds_to_threshold(self, species: Species, speeds: Speeds, most: Age) -> Age {
  require most >= 1

  Species { appetite, sleep, .. } = species
  to_sleep_change = if @is_asleep { @fatigue } else { sleep.exhausted_at - @fatigue }
  var span = seconds_to_cover(to_sleep_change, speeds.fatigue, most)

  if not @is_starving(species) {
    threshold = if @is_hungry(species) { appetite.starving_at } else { appetite.hungry_at }
    span = seconds_to_cover(threshold - @hunger, speeds.hunger, span)
  }

  span
}

// Moves every meter through some seconds in which its speed doesn't change.
fn Life.drifted(self, species: Species, speeds: Speeds, seconds: Age) -> Life {
  require @age + seconds <= species.lifespan

  Life {
    ..self,
    age: @age + seconds,
    hunger: risen(@hunger, speeds.hunger, seconds, species.appetite.starving_at),
    fatigue: if @is_asleep {
      fallen(@fatigue, speeds.fatigue, seconds)
    } else {
      risen(@fatigue, speeds.fatigue, seconds, species.sleep.exhausted_at)
    },
  }
}

// Reacts to every threshold that has been reached.
fn Life.reacted(self, species: Species) -> Life {
  var life = self
  life.is_asleep = if @is_asleep { @fatigue > 0 } else { @fatigue >= species.sleep.exhausted_at }
  life
}
