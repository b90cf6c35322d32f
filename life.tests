import random
import ./diary { Entry }
import ./pet { Pet }
import ./stock { pufflet }
import ./tests/helpers { day, hour }
import ./tests/plain_ticking
import ./tests/samples { any_life, hasty_species }
import ./timeline

const baby: Life = Life { stage: :baby }
const starving: Life = Life { stage: :baby, hunger: pufflet.appetite.starving_at }
const nights: Nights = Nights { first_nightfall: 10 * hour, length: 9 * hour }
const at_dusk: Life = Life { ..baby, age: 10 * hour - 1, nights }
const at_dawn: Life = Life { ..baby, age: 19 * hour - 1, nights }

fn later(start: Life, seconds: Int, species: Species = pufflet) -> Life {
  var alone = Pet { species_id: species.id, clock: 0, life: start }, entries = List<Entry>()
  timeline.catch_up(edit alone, species, seconds, edit entries)
  alone.life
}

test "a jump lands where ticking does, for any species and starting point" (seed: u64) {
  var rng = random.new(seed)
  for _ in 0..20 {
    species = hasty_species(edit rng)
    start = any_life(edit rng)
    var ticked = copy start
    for seconds in 0..200 {
      expect later(start, seconds, species) == ticked
      _ = plain_ticking.tick(edit ticked, species)
    }
  }
}

test "a pufflet is hungry after five hours awake" {
  expect not later(baby, 5 * hour - 1).is_hungry(pufflet)
  expect later(baby, 5 * hour).is_hungry(pufflet)
}

test "a pufflet is awake for 18 hours, and sleeps for 9 unless it's starving" {
  expect not later(baby, 18 * hour - 1).is_asleep and later(baby, 18 * hour).is_asleep

  sleeper = Life { ..later(baby, 18 * hour), hunger: 0 }
  expect later(sleeper, 9 * hour - 1).is_asleep and not later(sleeper, 9 * hour).is_asleep
  expect later(Life { ..sleeper, hunger: pufflet.appetite.starving_at }, 10 * hour).is_asleep
}

test "nothing changes after the end of the lifespan" {
  departed = later(baby, Int.max_value())
  expect departed.age == 3650 * day and departed.has_departed(pufflet)
  expect later(departed, day) == departed
}

test "an egg only grows, and hatches after five minutes" {
  expect later(Life {}, 299) == Life { age: 299, growth: 4 * 299 }
  expect later(Life {}, 300) == Life { age: 300, stage: :baby }
}

test "a meal becomes a mess, and there's only room for three" {
  fed = Life { ..baby, is_digesting: true }
  expect later(fed, 4 * hour - 1).messes == 0 and later(fed, 4 * hour).messes == 1
  expect later(fed, 9 * day).messes == 1
  expect later(Life { ..fed, messes: 3 }, 4 * hour).messes == 3
}

test "messes and starvation add up to illness" {
  expect not later(starving, 36 * hour - 1).is_ill and later(starving, 36 * hour).is_ill

  filthy = Life { ..starving, messes: 3 }
  expect not later(filthy, 9 * hour - 1).is_ill and later(filthy, 9 * hour).is_ill
}

test "a clean pet fights germs, faster in its sleep, but can't cure an illness" {
  sleeper = Life { ..baby, is_asleep: true, fatigue: 100_000, germs: 1000 }
  expect later(sleeper, 100).germs == 600
  expect later(Life { ..sleeper, is_asleep: false }, 100).germs == 800
  expect later(Life { ..sleeper, messes: 1 }, 100).germs == 1100
  expect later(Life { ..sleeper, is_ill: true }, 100).germs == 1000
}

test "a starving baby takes four times as long to grow" {
  expect later(baby, hour).growth == 4 * hour
  expect later(starving, 8 * day - 1).stage == :baby and later(starving, 8 * day).stage == :child
}

test "every four hours of calling is a mistake, and sleep doesn't count" {
  expect later(baby, 9 * hour - 1).upbringing.mistakes == 0
  expect later(baby, 9 * hour).upbringing.mistakes == 1
  expect later(baby, 24 * hour).upbringing.mistakes == 3
  expect later(baby, 24 * hour).waiting == hour
}

test "each call in vain starts an hour of grace, which lasts through its 3,600th second" {
  call = each(9, 13) * hour
  expect later(baby, call - 1).grace == 0
  expect later(baby, call + hour).grace == 1 and later(baby, call + hour + 1).grace == 0
}

test "grace pauses in sleep and at night" {
  needy = Life { ..baby, messes: 1, grace: 100 }
  expect later(needy, 60).grace == 40
  expect later(Life { ..needy, is_asleep: true, fatigue: 100_000 }, hour).grace == 100
  expect later(Life { ..needy, age: 10 * hour, nights }, 9 * hour).grace == 100
}

test "an adult's mistakes aren't counted" {
  expect later(Life { stage: :adult }, 30 * day).upbringing == Upbringing {}
}

test "a fresh pet falls asleep at nightfall, and sleeps until morning though it's rested" {
  expect later(at_dusk, each(1, 2, 9 * hour)).is_asleep
  expect not later(at_dusk, 9 * hour + 1).is_asleep
}

test "a nap that would end at nightfall goes on" {
  napper = Life { ..at_dusk, is_asleep: true, fatigue: 1 }
  expect later(napper, 1).is_asleep and not later(Life { ..napper, nights: none }, 1).is_asleep
}

test "morning wakes a tired sleeper, but not a pet that's only exhausted then" {
  tired = Life { ..at_dawn, fatigue: pufflet.sleep.exhausted_at - 1 }
  expect not later(Life { ..tired, is_asleep: true }, 1).is_asleep
  expect later(tired, 1).is_asleep
}

test "an egg doesn't sleep, but falls asleep if it hatches at night" {
  for (age, is_night) in [(10 * hour - 1, false), (10 * hour, true), (19 * hour, false)] {
    egg = Life { age: age - 300, nights }
    expect not later(egg, 299).is_asleep and later(egg, 300).is_asleep == is_night
  }
}

test "patience can run out at nightfall, and then pauses until morning" {
  needy = Life { ..at_dusk, messes: 1, waiting: pufflet.patience_seconds - 1 }
  expect later(needy, 1).upbringing.mistakes == 1

  woken = Life { ..needy, age: 10 * hour }
  morning = later(woken, 9 * hour)
  expect not morning.is_asleep and morning.waiting == woken.waiting
  expect morning.upbringing.mistakes == 0 and later(morning, 1).upbringing.mistakes == 1
}

test "patience that a new table has ended isn't a mistake until the night is over" {
  overdue = Life { ..at_dusk, age: 10 * hour, messes: 1, waiting: pufflet.patience_seconds }
  expect overdue.jumped(pufflet, hour).age == 11 * hour
  expect later(overdue, 9 * hour).upbringing.mistakes == 0
  expect later(overdue, 9 * hour + 1).upbringing.mistakes == 1
}

// Jumps of one second would give the right bytes too, so only this test notices a slow search.
test "a year takes one jump for each second in which something happens" {
  var life = Life {}, jumps = 0
  while life.age < 365 * day {
    life = life.jumped(pufflet, 365 * day - life.age)
    jumps += 1
  }

  var alone = Pet { species_id: pufflet.id, clock: 0 }, entries = List<Entry>()
  timeline.catch_up(edit alone, pufflet, 365 * day, edit entries)
  eventful = Set.of(entries.map(entry => entry.age) + [365 * day])
  expect jumps == eventful.size and jumps < 2000
}

test "a bedtime only adds a jump for each nightfall and morning" {
  var life = Life { nights }, stops = Set<Int>()
  while life.age < 365 * day {
    life = life.jumped(pufflet, 365 * day - life.age)
    stops.add(life.age)
  }

  var alone = Pet { species_id: pufflet.id, clock: 0, life: Life { nights } }
  var entries = List<Entry>()
  timeline.catch_up(edit alone, pufflet, 365 * day, edit entries)
  changes = List.filled_by(2 * 365, index => index / 2 * day + [10, 19][index % 2] * hour)
  expect stops == Set.of(entries.map(entry => Int(entry.age)) + changes + [365 * day])
}

test "a neglected pufflet's year takes one leap for each of its turns" {
  var life = copy baby, leaps = 0, entries = List<Entry>()
  while life.age < 365 * day {
    _ = life.leap(pufflet, 365 * day - life.age, 0, edit entries)
    leaps += 1
  }

  // It gets hungry, starves, falls ill and grows twice, and the last leap goes to the end.
  expect leaps == 6
}
