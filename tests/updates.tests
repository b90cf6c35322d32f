// Pets that meet a new table for their species, as they do after an app's update.

import ../keypet { Act, Entry, Event, Packed, Screen, lay_egg, reset_clock, visit }
import ../pet { unpack }
import ../species { Appetite, EarnedForm, Form, Growth, Species, Upbringing }
import ../stock { pufflet }
import ./helpers { day, save_from, star_care }

const starpuff: EarnedForm = pufflet.earned_forms[0]

const comet: EarnedForm = EarnedForm {
  most_mistakes: 1,
  least_games: 10,
  form: Form { name: "Comet", sprite: pufflet.baby },
}

const with_more_games: Species = with_first_forms([EarnedForm { ..starpuff, least_games: 40 }])
const with_comet: Species = with_first_forms([comet, starpuff])
const without_starpuff: Species = with_first_forms([])

// The pufflet's table, with these forms in the Starpuff's place.
fn with_first_forms(forms: [EarnedForm]) -> Species {
  Species { ..pufflet, earned_forms: forms + pufflet.earned_forms[1..] }
}

fn with_lifespan(days: Int) -> Species { Species { ..pufflet, lifespan: days * day } }

fn star(species: Species = pufflet) -> Packed {
  visit(species, lay_egg(species, 0), star_care(0, 10), 10 * day).pet
}

fn left_alone(days: Int) -> Packed { visit(pufflet, lay_egg(pufflet, 0), [], days * day).pet }

fn old_star() -> List<u8> {
  save_from("01170014002f0d00002f0d0000000000347f013075000000008070000000003c0f0001001bf5e370")
}

fn old_departed() -> List<u8> {
  save_from("01434e000003cc128054cd120000000080f403bcf60100000040fa01000000042900010082f36e12")
}

fn screen_of(species: Species, saved: [u8]) -> Screen { visit(species, saved, [], 10 * day).screen }

fn expect_a_starpuff(species: Species, saved: [u8]) {
  seen = visit(species, saved, [], 10 * day)
  expect seen.status.form == "Starpuff" and seen.diary.is_empty()
  expect seen.status.upbringing.mistakes == 0 and seen.status.upbringing.games == 20
  expect seen.screen == screen_of(pufflet, saved)
}

test "a Starpuff stays one when it comes to take more games" {
  expect_a_starpuff(with_more_games, star())
}

test "a new form at the top of the list only goes to pets that have yet to grow up" {
  expect_a_starpuff(with_comet, star())

  child = visit(pufflet, lay_egg(pufflet, 0), star_care(0, 5), 5 * day)
  expect child.status.stage == :child
  expect visit(with_comet, child.pet, star_care(5, 10), 10 * day).status.form == "Comet"
}

test "an adult whose form is dropped takes the one that it earns, and keeps that" {
  dropped = visit(without_starpuff, star(), [], 10 * day)
  expect dropped.status.form == "Dozer"
  expect visit(pufflet, dropped.pet, [], 10 * day).status.form == "Dozer"
}

test "an old save takes its form from the table of its next visit" {
  expect_a_starpuff(pufflet, old_star())
  expect_a_starpuff(with_more_games, visit(pufflet, old_star(), [], 10 * day).pet)
  expect visit(with_more_games, old_star(), [], 10 * day).status.form == "Dozer"
}

test "resetting the clock neither settles a form nor changes one" {
  reset = reset_clock(pufflet, old_star(), 10 * day)
  expect unpack(pufflet, reset) == unpack(pufflet, old_star())
  expect visit(with_more_games, reset, [], 10 * day).status.form == "Dozer"
  expect_a_starpuff(pufflet, reset_clock(without_starpuff, star(), 10 * day))
}

test "an adult is drawn as the new table draws its form" {
  redrawn = EarnedForm { ..starpuff, form: Form { name: "Starpuff", sprite: comet.form.sprite } }
  update = with_first_forms([EarnedForm { ..redrawn, least_games: 40 }])
  expect screen_of(update, star()) == screen_of(with_comet, star(with_comet))
}

test "of two forms that share a name, an adult is drawn as the one that it earned" {
  rare = EarnedForm { ..comet, least_games: 40, form: Form { ..comet.form, name: "Starpuff" } }
  twins = with_first_forms([rare, starpuff])
  expect screen_of(twins, star(twins)) == screen_of(pufflet, star())
  expect screen_of(with_first_forms([comet, rare, starpuff]), star()) == screen_of(pufflet, star())
}

test "two names with the same tag are only confused after an update" {
  rare = EarnedForm { ..comet, least_games: 40, form: Form { ..comet.form, name: "Puff 18873" } }
  common = EarnedForm { ..starpuff, form: Form { ..starpuff.form, name: "Puff 24030" } }
  both = with_first_forms([rare, common])
  expect visit(both, star(both), [], 11 * day).status.form == "Puff 24030"
  expect visit(with_first_forms([rare]), star(both), [], 11 * day).status.form == "Puff 18873"
}

fn expect_no_return(saved: [u8]) {
  meal = Act { at: 3700 * day, care: :feed }
  seen = visit(with_lifespan(7300), saved, [meal], meal.at)
  expect seen.status.has_departed and seen.status.age == 3650 * day
  expect seen.diary == [Entry { at: meal.at, age: 3650 * day, event: :refused(:feed, :departed) }]
  expect seen.screen == screen_of(pufflet, saved)
}

test "a longer lifespan brings no pet back" {
  expect_no_return(left_alone(each(3650, 3651)))
  expect_no_return(reset_clock(with_lifespan(7300), left_alone(3651), 0))
}

test "an old save takes its departure from the table of its next visit, with no entry" {
  seen = visit(pufflet, old_departed(), [], 3652 * day)
  expect seen.status.has_departed and seen.diary.is_empty()
  expect_no_return(seen.pet)

  reset = reset_clock(pufflet, old_departed(), 3651 * day)
  expect unpack(pufflet, reset) == unpack(pufflet, old_departed())
  expect not visit(with_lifespan(7300), reset, [], 3652 * day).status.has_departed
}

test "the egg of a species with no lifespan has departed for good, with no entry" {
  seen = visit(each(with_lifespan(0), pufflet), lay_egg(with_lifespan(0), 0), [], day)
  expect seen.status.has_departed and seen.status.age == 0 and seen.diary.is_empty()
}

const farewell: Entry = Entry { at: 400 * day, age: 400 * day, event: :departed }

test "a pet that's as old as a new lifespan departs at once, and says so once" {
  seen = visit(with_lifespan(each(0, 365, 400)), left_alone(400), [], 401 * day)
  expect seen.status.has_departed and seen.diary == [farewell]

  later = visit(each(pufflet, with_lifespan(365)), seen.pet, [], 402 * day)
  expect later.status.has_departed and later.status.age == 400 * day and later.diary.is_empty()
}

test "that departure opens the diary, at the pet's latest time, even if the clock is behind" {
  saved = reset_clock(with_lifespan(365), left_alone(400), 9 * day)
  seen = visit(with_lifespan(365), saved, [Act { at: day, care: :feed }], 9 * day)
  events = [Event.departed, :clock_behind(8 * day), :refused(:feed, :departed)]
  expect seen.diary == events.map(event => Entry { at: 9 * day, age: 400 * day, event })
}

test "a pet that's a second short of a new lifespan lives that second" {
  saved = visit(pufflet, lay_egg(pufflet, 0), [], 400 * day - 1).pet
  expect not visit(with_lifespan(400), saved, [], 400 * day - 1).status.has_departed
  expect visit(with_lifespan(400), saved, [], 401 * day).diary == [farewell]
}

test "an old save that's past the lifespan may have departed long ago, so it gets no entry" {
  seen = visit(with_lifespan(5), old_star(), [], 11 * day)
  expect seen.status.has_departed and seen.status.age == 10 * day and seen.diary.is_empty()
}

test "a save in format 2 keeps its form and its departure, and has no bedtime" {
  grown =
    save_from("02170014002f0d00002f0d0000000000347f0130750000000080700098b2653c0f000100c1e1b507")
  expect_a_starpuff(with_more_games, grown)
  expect visit(pufflet, grown, [], 10 * day).status.bedtime is none
  expect reset_clock(pufflet, grown, 10 * day) == star()

  expect_no_return(
    save_from("02c34e000003cc128054cd120000000080f403bcf60100000040fa012ed697042900010007c04340")
  )
}

test "a table with smaller units of growth makes a child grow up at once" {
  child = visit(pufflet, lay_egg(pufflet, 0), star_care(0, 4), 345_600)
  expect child.status.stage == :child
  expect child.status.upbringing == Upbringing { mistakes: 0, games: 11 }

  growth = Growth {
    thriving_rate: 1,
    ailing_rate: 1,
    egg_size: 300,
    baby_size: 172_800,
    child_size: 432_000,
  }

  seen = visit(Species { ..pufflet, growth }, child.pet, [], 345_601)
  expect seen.diary == [Entry { at: 345_601, age: 345_601, event: :grew(:adult) }]
  expect seen.status.form == "Dozer"
}

test "a new table can end hunger with no entry, and still find that patience has run out" {
  hungry = visit(pufflet, lay_egg(pufflet, 0), [], 28_800)
  expect hungry.status.is_hungry and hungry.status.upbringing.mistakes == 0

  appetite = Appetite { ..pufflet.appetite, hungry_at: 216_000 }
  seen = visit(Species { ..pufflet, patience_seconds: 7200, appetite }, hungry.pet, [], 28_801)
  expect not seen.status.is_hungry and seen.status.upbringing.mistakes == 1
  expect seen.diary == [Entry { at: 28_801, age: 28_801, event: :called_in_vain }]
}

test "a look before an update can decide the form" {
  var lenient = copy pufflet
  lenient.earned_forms[2].most_mistakes = 255
  unseen = visit(lenient, lay_egg(pufflet, 0), [], 31 * day).status
  expect unseen.form == "Scamp" and unseen.upbringing.mistakes == 78

  seen = visit(lenient, left_alone(30), [], 31 * day).status
  expect seen.form == "Grumble" and seen.upbringing.mistakes == 78
}
