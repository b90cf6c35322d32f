import random
import ./stock { pufflet }
import ./tests/helpers { hour }
import ./tests/plain_care
import ./tests/samples { any_care, any_life, any_life_with_nights, hasty_species }

const baby: Life = Life { stage: :baby }
const sleeper: Life = Life { stage: :baby, is_asleep: true, hunger: 90_000, fatigue: 120_000 }
const nightfall_at_0: Care = :set_bedtime(Bedtime(0, 9 * hour))

fn accepted(start: Life, care: Care) -> Life {
  var life = start
  expect give(edit life, pufflet, care, life.age).response == :accepted(care)
  life
}

fn refused(start: Life, care: Care) -> Refusal? {
  var life = copy start
  :refused(act, reason) = try give(edit life, pufflet, care, life.age).response else return none
  expect act == care and life == start
  reason
}

test "a meal takes off hunger, and doesn't put off the mess from the last one" {
  hungry = Life { ..baby, hunger: 4 * 10 * hour }
  expect accepted(hungry, :feed) == Life { ..baby, hunger: 4 * 2 * hour, is_digesting: true }
  expect accepted(Life { ..baby, hunger: 4 * 2 * hour }, :feed).hunger == 0
  expect accepted(Life { ..hungry, is_digesting: true, digestion: 70 }, :feed).digestion == 70
}

test "a game is tiring" { expect accepted(baby, :play).fatigue == pufflet.sleep.game }

test "cleaning removes the messes but not the germs, and medicine the reverse" {
  wretch = Life { ..sleeper, messes: 3, germs: 500, is_ill: true }
  expect accepted(wretch, :clean) == Life { ..wretch, messes: 0 }
  expect accepted(wretch, :medicine) == Life { ..sleeper, messes: 3 }
}

test "a drowsy pet can be woken and tucked in again" {
  woken = accepted(sleeper, :wake)
  expect not woken.is_asleep and accepted(woken, :tuck_in) == sleeper
}

test "a refusal gives its reason and changes nothing" {
  expect refused(Life {}, each(everyday_care)) == :unhatched
  expect refused(Life { ..sleeper, age: pufflet.lifespan }, :wake) == :departed
  for care in [Care.feed, :play, :tuck_in] { expect refused(sleeper, care) == :asleep }
  expect refused(Life { ..baby, hunger: pufflet.appetite.peckish_at - 1 }, :feed) == :full
  expect refused(Life { ..baby, is_ill: true }, :play) == :ill
  expect refused(Life { ..baby, fatigue: pufflet.sleep.drowsy_at }, :play) == :tired
  expect refused(Life { ..baby, fatigue: pufflet.sleep.drowsy_at - 1 }, :tuck_in) == :not_tired
  expect refused(baby, :clean) == :already_clean
  expect refused(baby, :medicine) == :not_ill
  expect refused(baby, :wake) == :awake
}

test "at night a pet can be tucked in though it isn't drowsy, and can still play" {
  woken = accepted(accepted(baby, nightfall_at_0), :wake)
  expect accepted(woken, :tuck_in).is_asleep and accepted(woken, :play).upbringing.games == 1
}

test "any living pet accepts a change of bedtime, and one that has departed refuses it" {
  evenings = Nights { first_nightfall: 10 * hour, length: 9 * hour }
  care = each(nightfall_at_0, :remove_bedtime)
  nights: Nights? = if care == :remove_bedtime { evenings } else { none }
  expect not accepted(Life { nights }, care).is_asleep
  expect accepted(Life { ..sleeper, nights }, care).is_asleep
  expect refused(Life { ..baby, age: pufflet.lifespan }, care) == :departed
}

test "removing a bedtime when there's none changes nothing, and isn't news" {
  start = each(Life {}, sleeper)
  var life = copy start
  expect give(edit life, pufflet, :remove_bedtime, 0) == Reply { response: none } and life == start
}

test "a bedtime that leaves it day, or leaves it night, changes nothing else" {
  // A new table can leave a wait that has no need behind it.
  waiter = Life { ..baby, age: each(0, 9 * hour), waiting: 50, is_asleep: each(false, true) }
  start = Life { ..waiter, nights: Nights { first_nightfall: 0, length: 8 * hour } }
  expect accepted(start, nightfall_at_0)
    == Life { ..waiter, nights: accepted(baby, nightfall_at_0).nights }
}

test "only the games before adulthood are counted" {
  expect accepted(baby, :play).upbringing.games == 1
  expect accepted(Life { stage: :adult }, :play).upbringing.games == 0
}

test "a call is only answered when every need is met" {
  needy = Life { ..baby, hunger: pufflet.appetite.hungry_at, messes: 1, waiting: 50 }
  expect accepted(needy, :feed).waiting == 50 and accepted(needy, :clean).waiting == 50
  expect accepted(accepted(needy, :feed), :clean).waiting == 0
}

test "every act does what the plain version does" (seed: u64) {
  var rng = random.new(seed)
  for _ in 0..50 {
    species = hasty_species(edit rng)
    start = if rng.below(2) == 0 { any_life(edit rng) } else { any_life_with_nights(edit rng) }
    now = rng.below(1 << 40)
    for care in everyday_care[..] + [:remove_bedtime, any_care(edit rng, now)] {
      var life = copy start, expected = copy start
      events = plain_care.give(edit expected, species, care, now)
      reply = give(edit life, species, care, now)
      expect reply == Reply { response: events.get(0), sequel: events.get(1) } and events.size <= 2
      expect life == expected
    }
  }
}
