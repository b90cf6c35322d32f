// Whole visits whose work test/work.sh limits. Each returns the size of its diary.

import ../keypet { Act, Care, lay_egg, visit }
import ../species { Appetite, Growth, Sleep, Species }
import ../stock { pufflet }
import ./samples { day, hour }

const year = 365 * day

fn first_year(species: Species, acts: [Act]) -> Int {
  visit(species, lay_egg(species, 0), acts, year).diary.size
}

fn year_alone() -> Int { first_year(pufflet, []) }
fn year_before_an_act() -> Int { first_year(pufflet, [Act { at: year, care: :medicine }]) }

fn year_of_care() -> Int {
  var acts = List<Act>()
  for at in 0..year by 8 * hour {
    for care in [Care.wake, :clean, :feed, :play] { acts.push(Act { at, care }) }
  }

  first_year(pufflet, acts)
}

fn year_as_an_egg() -> Int {
  first_year(Species { ..pufflet, growth: Growth { ..pufflet.growth, thriving_rate: 0 } }, [])
}

// A pet that never starves has to stop at each nap.
fn year_without_hunger() -> Int {
  appetite = Appetite { ..pufflet.appetite, awake_rate: 0, asleep_rate: 0 }
  first_year(Species { ..pufflet, appetite }, [])
}

// The new table leaves the pet's fatigue past its limit, so it can't leap until it has slept.
fn year_with_a_new_table() -> Int {
  saved = visit(pufflet, lay_egg(pufflet, 0), [], 17 * hour).pet
  sleep = Sleep { ..pufflet.sleep, exhausted_at: pufflet.sleep.drowsy_at }
  visit(Species { ..pufflet, sleep }, saved, [], year).diary.size
}

test "the measured years are as eventful as their limits suppose" {
  expect year_alone() == 1830 and year_before_an_act() == 1831 and year_of_care() == 7268
  expect year_as_an_egg() == 0 and year_without_hunger() == 651 and year_with_a_new_table() == 1972
}
