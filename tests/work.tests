// Whole visits whose work test/work.sh limits. Each returns the size of its diary.

import ../keypet { Act, Bedtime, lay_egg, visit }
import ../species { Appetite, Growth, Sleep, Species }
import ../stock { pufflet }
import ./helpers { daily_care, day, full_care, hour, times_at }

const year = 365 * day

fn first_year(species: Species, acts: [Act]) -> Int {
  visit(species, lay_egg(species, 0), acts, year).diary.size
}

fn year_alone() -> Int { first_year(pufflet, []) }
fn year_before_an_act() -> Int { first_year(pufflet, [Act { at: year, care: :medicine }]) }

fn year_of_care() -> Int {
  first_year(pufflet, daily_care(0, year, times_at([0, 8, 16]), full_care))
}

const stone: Species = Species { ..pufflet, growth: Growth { ..pufflet.growth, thriving_rate: 0 } }

fn year_as_an_egg() -> Int { first_year(stone, []) }

// A pet that never starves has to stop at each nap.
fn year_without_hunger() -> Int {
  appetite = Appetite { ..pufflet.appetite, awake_rate: 0, asleep_rate: 0 }
  first_year(Species { ..pufflet, appetite }, [])
}

// The new table leaves the pet's fatigue past its limit, so it can't leap until it has slept.
fn year_with_a_new_table() -> Int {
  saved = visit(pufflet, lay_egg(pufflet, 0), [], 17 * hour).pet
  sleep = Sleep { ..pufflet.sleep, exhausted_at: pufflet.sleep.drowsy_at }
  visit(Species { ..pufflet, sleep }, saved, [], year).diary.size
}

const bedtime: Act = Act { at: 0, care: :set_bedtime(Bedtime(10 * hour, 9 * hour)) }

fn year_with_a_bedtime() -> Int { first_year(pufflet, [bedtime]) }
fn year_as_an_egg_with_a_bedtime() -> Int { first_year(stone, [bedtime]) }

// A pet that never tires is fully rested for the whole of each night.
fn year_of_rested_nights() -> Int {
  sleep = Sleep { ..pufflet.sleep, tiring_rate: 0, ill_tiring_rate: 0 }
  first_year(Species { ..pufflet, sleep }, [bedtime])
}

test "the measured years are as eventful as their limits suppose" {
  expect year_alone() == 1830 and year_before_an_act() == 1831 and year_of_care() == 7276
  expect year_as_an_egg() == 0 and year_without_hunger() == 651 and year_with_a_new_table() == 1972
  expect year_with_a_bedtime() == 1832 and year_as_an_egg_with_a_bedtime() == 1
  expect year_of_rested_nights() == 2104
}
