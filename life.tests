import random
import ./stock { pufflet }
import ./tests/samples { any_life, day, hasty_species, hour }
import ./tests/ticking

fn later(start: Life, seconds: Int) -> Life {
  var life = start
  life.pass(pufflet, seconds)
  life
}

test "a jump lands where ticking does, for any species and starting point" (seed: u64) {
  var rng = random.new(seed)
  for _ in 0..20 {
    species = hasty_species(edit rng)
    start = any_life(edit rng)
    var ticked = copy start
    for seconds in 0..200 {
      var jumped = copy start
      jumped.pass(species, seconds)
      expect jumped == ticked
      ticking.tick(edit ticked, species)
    }
  }
}

test "a pufflet is hungry after five hours awake" {
  expect not later(Life {}, 5 * hour - 1).is_hungry(pufflet)
  expect later(Life {}, 5 * hour).is_hungry(pufflet)
}

test "a pufflet is awake for 16 hours, and sleeps for 8 unless it's starving" {
  expect not later(Life {}, 16 * hour - 1).is_asleep and later(Life {}, 16 * hour).is_asleep

  sleeper = Life { ..later(Life {}, 16 * hour), hunger: 0 }
  expect later(sleeper, 8 * hour - 1).is_asleep and not later(sleeper, 8 * hour).is_asleep
  expect later(Life { ..sleeper, hunger: pufflet.appetite.starving_at }, 10 * hour).is_asleep
}

test "nothing changes after the end of the lifespan" {
  departed = later(Life {}, Int.max_value())
  expect departed.age == 3650 * day and departed.has_departed(pufflet)
  expect later(departed, day) == departed
}
