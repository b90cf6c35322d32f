import random
import ./bedtime { Nights }
import ./care { everyday_care }
import ./life { Life }
import ./stock { pufflet }
import ./tests/helpers { day, hour }
import ./tests/plain_jumping
import ./tests/plain_ticking
import ./tests/samples {
  any_life, any_life_with_nights, extreme_level, extreme_species, hasty_species,
}

fn hatchling(clock: Time) -> Pet {
  Pet { species_id: pufflet.id, clock, life: Life { stage: :baby } }
}

test "a jump leaves the same bytes and diary as ticking" (seed: u64) {
  has_nights = each(false, true)
  var rng = random.new(seed)
  for _ in 0..50 {
    species = hasty_species(edit rng)
    life = if has_nights { any_life_with_nights(edit rng) } else { any_life(edit rng) }
    var jumped = Pet { species_id: species.id, clock: rng.below(1000), life }
    var ticked = copy jumped, diary = List<Entry>(), expected = List<Entry>()
    for _ in 0..8 {
      now = jumped.clock + rng.below(200)
      catch_up(edit jumped, species, now, edit diary)
      plain_ticking.tick_until(edit ticked, species, now, edit expected)
      expect jumped.pack() == ticked.pack()
      expect diary == expected

      act = everyday_care[rng.below(everyday_care.size)]
      _ = care.give(edit jumped.life, species, act, now)
      _ = care.give(edit ticked.life, species, act, now)
    }
  }
}

test "the diary of a first day alone" {
  var pet = hatchling(1000), diary = List<Entry>()
  catch_up(edit pet, pufflet, 1000 + 30 * hour, edit diary)
  expect diary.all(entry => entry.at == 1000 + entry.age)
  expect diary.map(entry => (entry.age, entry.event)) == [
    (5 * hour, :got_hungry),
    (9 * hour, :called_in_vain),
    (13 * hour, :called_in_vain),
    (17 * hour, :called_in_vain),
    (18 * hour, :began_starving),
    (18 * hour, :fell_asleep),
    (30 * hour, :woke),
  ]
}

test "a clock that's set back changes nothing, and no second is lived twice" {
  var pet = hatchling(0), diary = List<Entry>()
  catch_up(edit pet, pufflet, 5 * day, edit diary)
  expect pet.life.is_ill and pet.life.is_starving(pufflet)

  var fooled = copy pet
  diary.clear()
  catch_up(edit fooled, pufflet, day, edit diary)
  expect fooled == pet
  expect diary == [Entry { at: 5 * day, age: 5 * day, event: :clock_behind(4 * day) }]

  catch_up(edit fooled, pufflet, 6 * day, edit diary)
  catch_up(edit pet, pufflet, 6 * day, edit diary)
  expect fooled == pet
}

test "a backdated meal is eaten now, and doesn't erase a mistake" {
  var pet = hatchling(0), diary = List<Entry>()
  now = 10 * hour + 1  // It called in vain at 9 hours, so this is just too late to be forgiven.
  catch_up(edit pet, pufflet, now, edit diary)
  perform(edit pet, pufflet, Act { at: each(3, 9) * hour, care: :feed }, edit diary)
  expect diary.last() == Entry { at: now, age: now, event: :accepted(:feed) }
  expect pet.life.upbringing.mistakes == 1 and pet.life.hunger == 4 * (2 * hour + 1)
}

test "an act comes after whatever else happens in its second" {
  var pet = hatchling(0), diary = List<Entry>()
  perform(edit pet, pufflet, Act { at: 18 * hour, care: :feed }, edit diary)
  expect diary.last_items(2).map(entry => entry.event) == [:fell_asleep, :refused(:feed, :asleep)]
}

test "a pet departs once, however late the clock is" {
  var pet = hatchling(7), diary = List<Entry>()
  catch_up(edit pet, pufflet, Int.max_value() - 1, edit diary)
  catch_up(edit pet, pufflet, Int.max_value(), edit diary)
  expect diary.last() == Entry { at: 7 + 3650 * day, age: 3650 * day, event: :departed }
  expect diary.count(entry => entry.event == :departed) == 1
}

test "a pufflet's year, with a visit each month, is the same jumped or ticked" {
  set_time_limit(120s)
  nights: Nights? = each(none, some(Nights { first_nightfall: 10 * hour, length: 9 * hour }))
  var jumped = Pet { species_id: pufflet.id, clock: 0, life: Life { nights } }, ticked = copy jumped
  var diary = List<Entry>(), expected = List<Entry>()
  for month in 1..=12 {
    now = month * 365 * day / 12
    catch_up(edit jumped, pufflet, now, edit diary)
    plain_ticking.tick_until(edit ticked, pufflet, now, edit expected)
    expect jumped.pack() == ticked.pack() and diary == expected

    for act in [Care.wake, :medicine, :clean, :feed, :feed, :play] {
      _ = care.give(edit jumped.life, pufflet, act, now)
      _ = care.give(edit ticked.life, pufflet, act, now)
    }
  }
}

// Takes a pet to `now` both ways, and then gives it some act of care.
fn expect_leaps_match_jumps(edit pet: Pet, species: Species, now: Time, act: Care) {
  var jumped = copy pet, diary = List<Entry>(), expected = List<Entry>()
  catch_up(edit pet, species, now, edit diary)
  plain_jumping.jump_until(edit jumped, species, now, edit expected)
  expect pet == jumped and diary == expected

  _ = care.give(edit pet.life, species, act, now)
}

test "leaping matches jumping through a pufflet's whole life" (seed: u64) {
  var rng = random.new(seed), pet = Pet { species_id: pufflet.id, clock: rng.below(1 << 40) }
  while not pet.life.has_departed(pufflet) {
    // Whole hours make thresholds fall in the same second.
    absence = [rng.below(12) * hour, rng.below(12 * hour), rng.below(14 * day)][rng.below(3)]
    now = pet.clock + if rng.below(30) == 0 { rng.below(365 * day) } else { absence }
    expect_leaps_match_jumps(edit pet, pufflet, now, everyday_care[rng.below(everyday_care.size)])
  }
}

test "leaping matches jumping at the limits of the table, the meters and the clock" (seed: u64) {
  var rng = random.new(seed)
  for _ in 0..10 {
    species = extreme_species(edit rng)
    life = Life {
      ..any_life(edit rng),
      age: [0, rng.below(1 << 32), (1 << 32) - 1 - rng.below(1 << 24)][rng.below(3)],
      hunger: extreme_level(edit rng),
      digestion: extreme_level(edit rng),
      germs: extreme_level(edit rng),
      growth: extreme_level(edit rng),
    }

    // An absence is at most some hundreds of naps or calls long, so that its diary stays small.
    shortest = min(species.patience_seconds, max(species.sleep.exhausted_at / 100, 1))
    clock = [0, Int.max_value() - rng.below(800 * shortest)][rng.below(2)]
    var pet = Pet { species_id: species.id, clock, life }
    for _ in 0..6 {
      now = pet.clock + min(rng.below(300 * shortest), Int.max_value() - pet.clock)
      expect_leaps_match_jumps(edit pet, species, now, everyday_care[rng.below(everyday_care.size)])
    }
  }
}
