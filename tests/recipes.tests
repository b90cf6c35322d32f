// The ways to raise a pufflet that README.md promises. They're read from its table, so that it
// can't promise one that isn't tried. The routines at the end are close to those, and aren't
// promised.

import random
import ../keypet { Act, Bedtime, Care, Packed, Status, Visit, lay_egg, visit }
import ../stock { pufflet }
import ./helpers { acts_at, daily_care, day, full_care, hour, three_weeks_of_care, time, times_at }

const readme: [u8] = embed "../README.md"

// How early or late a visit may be.
const leeway = 15 * 60

// Even a neglected pufflet is grown after this many days.
const longest_youth = 30

// Its times are in seconds from midnight.
data Recipe { form: Text, laid_at: Int?, bedtime: Bedtime?, visits: List<Int>, cares: List<Care> }

fn recipes() -> List<Recipe> {
  heading = "| Form | Egg laid at | Bedtime | Visits | Acts at each visit |\n|-|-|-|-|-|\n"
  rest = readme.utf8()?.cut_text(heading).1 else panic("README.md has a table of recipes")
  rest.cut_text("\n\n").0.lines().map(row => parse_recipe(row))
}

fn parse_recipe(row: Str) -> Recipe {
  cells = row.trim_chars("|").split('|').map(cell => cell.trim())
  [form, laid_at, bedtime, visits, cares] = cells else panic("a recipe has five cells")
  Recipe {
    form,
    laid_at: if laid_at == "any time" { none } else { parse_time(laid_at) },
    bedtime: if bedtime == "none" { none } else { parse_bedtime(bedtime) },
    visits: items(visits).map(text => parse_time(text)),
    cares: items(cares).map(name => care_named(name)),
  }
}

fn items(cell: Str) -> List<Str> {
  if cell == "none" { [] } else { cell.split_text(", ").list() }
}

fn parse_time(text: Str) -> Int {
  (hours, minutes) = text.cut(':')
  time(0, hours.to_int() else panic("no hours"), minutes?.to_int() else panic("no minutes"))
}

fn parse_bedtime(text: Str) -> Bedtime {
  (nightfall, length) = text.cut_text(" for ")
  hours = length?.strip_suffix(" hours")?.to_int() else panic("a bedtime has a length")
  Bedtime(parse_time(nightfall), hours * hour)
}

fn care_named(name: Str) -> Care {
  match name {
    "wake" => :wake
    "clean" => :clean
    "feed" => :feed
    "play" => :play
    else => panic("no recipe has had this act before")
  }
}

// A pet that's still growing up.
data Youngster { saved: Packed, mistakes: Int = 0 }

// Returns each form that a recipe gives, with every mix of visits that are off by these seconds.
// Before each visit, `thin` may leave out some of the pets that the earlier ones have led to.
fn Recipe.forms(self, laid_at: Int, offsets: [Int], thin: fn(edit List<Youngster>)) -> List<Text> {
  setting = if @bedtime is some(bedtime) { acts_at(laid_at, [:set_bedtime(bedtime)]) } else { [] }
  egg = visit(pufflet, lay_egg(pufflet, laid_at), setting, laid_at).pet
  var young: List<Youngster> = [Youngster { saved: egg }], forms = Set<Text>()
  for days in 0..longest_youth {
    for due in @visits.map(at => days * day + at) {
      thin(edit young)
      var next = Set<Youngster>()
      for at in offsets.map(offset => due + offset) {
        acts = if at >= laid_at { acts_at(at, @cares) } else { [] }
        for youngster in young {
          Visit { pet, status, .. } = visit(pufflet, youngster.saved, acts, due + leeway)
          if status.form is some(form) {
            forms.add(form)
          } else {
            next.add(Youngster { saved: pet, mistakes: status.upbringing.mistakes })
          }
        }
      }

      young = next.keys()
    }
  }

  for youngster in young {
    forms.add(visit(pufflet, youngster.saved, [], longest_youth * day).status.form else "no form")
  }

  forms.keys()
}

// Keeps the pets with the fewest mistakes and the most, which are the likeliest to go astray.
fn keep_extremes(edit young: List<Youngster>, edit rng: random.Rng) {
  if young.size <= 100 { return }

  rng.shuffle(edit young)
  young.sort_by(youngster => youngster.mistakes)
  young.remove_range(50, young.size - 50)
}

test "there's a recipe for each form" {
  forms = pufflet.earned_forms.map(row => row.form.name) + [pufflet.default_form.name]
  expect Set.of(recipes().map(recipe => recipe.form)) == Set.of(forms)
}

test "a recipe gives its form with every mix of earliest, punctual and latest visits" {
  recipe = each(recipes())
  laid_at = recipe.laid_at else each(0..24) * hour
  expect recipe.forms(laid_at, [-leeway, 0, leeway], (edit _) => {}) == [recipe.form]
}

test "a recipe gives its form with visits that are early or late by any seconds" (seed: u64) {
  var rng = random.new(seed)
  for recipe in recipes() {
    laid_at = recipe.laid_at else rng.below(day)
    offsets = List.filled_by(3, _ => rng.between(-leeway, leeway)) + [-leeway, leeway]
    forms = recipe.forms(laid_at, offsets, (edit young) => keep_extremes(edit young, edit rng))
    expect forms == [recipe.form]
  }
}

// A pufflet that's laid at 0, after a month of these acts at these times of each day.
fn after_a_month(times: [Int], cares: [Care]) -> Status {
  visit(pufflet, lay_egg(pufflet, 0), daily_care(0, 30 * day, times, cares), 30 * day).status
}

test "some routines that are close to a recipe give a worse form" {
  never_woken = after_a_month(times_at([1, 6, 12]), [:clean, :feed])
  expect never_woken.form == "Grumble" and never_woken.upbringing.mistakes == 55

  mornings_only = after_a_month(times_at([1, 4]), full_care)
  expect mornings_only.form == "Grumble" and mornings_only.upbringing.mistakes == 64

  evenly_spaced = after_a_month(times_at([1, 9, 17], 5), full_care)
  expect evenly_spaced.form == "Dozer" and evenly_spaced.upbringing.games == 14
}

fn form_after(acts: [Act]) -> Text? {
  visit(pufflet, lay_egg(pufflet, 0), acts, 60 * day).status.form
}

test "each form can be raised with medicine at every visit too" {
  expect form_after(three_weeks_of_care([1, 6, 12], 1)) == "Starpuff"
  expect form_after(three_weeks_of_care([1, 6, 12], 0)) == "Dozer"
  expect form_after(three_weeks_of_care([1, 12], 1)) == "Scamp"
  expect form_after([]) == "Grumble"
}

test "punctual visits at 1, 9 and 17 hours come in time to be forgiven, though they're no recipe" {
  expect form_after(three_weeks_of_care([1, 9, 17], 0)) == "Dozer"
  expect form_after(three_weeks_of_care([1, 9, 17], 1)) == "Starpuff"
}

test "three visits a day aren't enough if they never wake the pet" {
  expect form_after(three_weeks_of_care([1, 6, 12], 1).filter(act => act.care != :wake)) == "Scamp"
}

test "three visits a day keep a pufflet well" {
  seen = visit(pufflet, lay_egg(pufflet, 0), three_weeks_of_care([1, 6, 12], 1), 21 * day)
  expect not seen.diary.any(entry => entry.event is :fell_ill | :began_starving)
}
