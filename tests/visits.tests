// The package as its users see it.

import random
import sim
import ../keypet {
  Act, Care, Entry, Event, Time, diary_text, everyday_care, lay_egg, reset_clock, visit,
}
import ../species { Appetite, Growth, Sleep, Species, Upbringing }
import ../stock { pufflet }
import ./helpers { acts_at, day, events_from, hour, star_care, three_weeks_of_care }
import ./samples { hasty_species }

fn any_acts(edit rng: random.Rng, from: Time) -> List<Act> {
  var acts = List<Act>(), at = from
  for _ in 0..rng.below(60) {
    at += rng.below(20)
    acts.push(Act { at, care: everyday_care[rng.below(everyday_care.size)] })
  }

  acts
}

// Returns how far behind the pet each late time was.
fn lateness(diary: [Entry]) -> List<Int> {
  diary.filter_map(entry => if entry.event is :clock_behind(seconds) { seconds } else { none })
}

test "an adult is drawn as the form that its status names" {
  forms = pufflet.earned_forms.map(earned => earned.form) + [pufflet.default_form]
  for acts in [
    three_weeks_of_care([1, 6, 12], 1),
    three_weeks_of_care([1, 6, 12], 0),
    three_weeks_of_care([1, 12], 1),
    [],
  ] {
    // By now it's ill, so it stands in the middle.
    seen = visit(pufflet, lay_egg(pufflet, 0), acts, 60 * day + each(0, 12) * hour)
    named = forms.first_where(form => seen.status.form == form.name) else panic("it has a form")
    picture = if seen.status.is_asleep { named.sprite.asleep } else { named.sprite.awake }
    expect seen.screen.rows[8..].map(row => u16(row >> 8)) == picture
  }
}

test "a pet has no form until it's grown" {
  expect visit(pufflet, lay_egg(pufflet, 0), [], 3 * day).status.form is none
}

test "a species that's always starving has a contented egg, and tells of its hunger as it hatches" {
  appetite = Appetite { ..pufflet.appetite, peckish_at: 0, hungry_at: 0, starving_at: 0 }
  glutton = Species { ..pufflet, appetite }
  egg = visit(glutton, lay_egg(glutton, 0), [], 299)
  expect not egg.status.is_hungry and not egg.status.is_starving
  expect egg.screen.rows[..8].all(row => row == 0)

  baby = visit(glutton, egg.pet, [], 300)
  expect baby.status.is_hungry and baby.status.is_starving
  expect baby.diary.map(entry => entry.event) == [:grew(:baby), :got_hungry, :began_starving]
}

// The pufflet's table, but nothing tires it, and it's drowsy and exhausted at this fatigue.
fn tireless(threshold: Int) -> Species {
  sleep = Sleep {
    ..pufflet.sleep,
    tiring_rate: 0,
    ill_tiring_rate: 0,
    game: 0,
    drowsy_at: threshold,
    exhausted_at: threshold,
  }

  Species { ..pufflet, sleep }
}

test "a threshold of 0 is reached every second, even at a rate of 0" {
  expect events_from(visit(tireless(0), lay_egg(tireless(0), 0), [], 304), 0)
    == [(300, :grew(:baby)), (301, :fell_asleep), (302, :woke), (303, :fell_asleep), (304, :woke)]
}

test "a rate of 0 and a threshold above 0 switch a meter off" {
  seen = visit(tireless(1), lay_egg(tireless(1), 0), [], 86_400)
  expect not seen.diary.any(entry => entry.event == :fell_asleep)
  expect seen.status.upbringing.mistakes == 4
}

test "the status changes in the very second that the diary gives" {
  egg = lay_egg(pufflet, 0)
  fed = visit(pufflet, egg, [Act { at: 3 * hour, care: :feed }], 3 * hour).pet
  diary = visit(pufflet, fed, [], 4000 * day).diary
  for entry in diary.first_items(150) + diary.last_items(1) {
    before = visit(pufflet, fed, [], entry.at - 1).status
    after = visit(pufflet, fed, [], entry.at).status
    expect after.age == entry.age
    match entry.event {
      :grew(stage) => expect before.stage != stage and after.stage == stage
      :got_hungry => expect not before.is_hungry and after.is_hungry
      :began_starving => expect not before.is_starving and after.is_starving
      :made_mess => expect before.messes == 0 and after.messes == 1
      :fell_ill => expect not before.is_ill and after.is_ill
      :fell_asleep => expect not before.is_asleep and after.is_asleep
      :woke => expect before.is_asleep and not after.is_asleep
      :departed => expect not before.has_departed and after.has_departed
      else => {
        expect entry.event == :called_in_vain
        expect after.upbringing.mistakes == before.upbringing.mistakes + Int(before.form is none)
      }
    }
  }
}

test "the same care raises the same pet, whatever the date and however often it's looked at" (
  seed: u64,
  laid_at: u32,
) {
  var rng = random.new(seed)
  species = hasty_species(edit rng)
  acts = any_acts(edit rng, 0)
  at_once = visit(species, lay_egg(species, 0), acts, 1200)

  // Before each act, this owner also looks at the pet with the clock set to any earlier time.
  var saved = lay_egg(species, laid_at), entries = List<Entry>()
  for act in acts {
    at = laid_at + act.at
    glance = visit(species, saved, [], max(at - rng.below(40), 0))
    cared = visit(species, glance.pet, [Act { at, care: act.care }], at)
    entries.extend(glance.diary + cared.diary)
    saved = cared.pet
  }

  last = visit(species, saved, [], laid_at + 1200)
  entries.extend(last.diary)
  entries.retain(entry => entry.event is not :clock_behind(_))
  expect last.status == at_once.status and last.screen == at_once.screen
  expect reset_clock(species, last.pet, 1200) == at_once.pet
  expect entries.map(entry => Entry { ..entry, at: entry.at - laid_at }) == at_once.diary
}

test "no fiddling with the clock undoes hunger or illness" (changes: List<(Time, Bool)>) {
  var saved = visit(pufflet, lay_egg(pufflet, 0), [], 5 * day).pet
  for (now, is_reset) in changes.first_items(8) {
    if is_reset { saved = reset_clock(pufflet, saved, now) }
    seen = visit(pufflet, saved, [], now)
    expect seen.status.is_starving and seen.status.is_ill
    saved = seen.pet
  }
}

test "a meal that's slept through feeds nobody, even if it's backdated to before bedtime" {
  asleep = visit(pufflet, lay_egg(pufflet, 0), [], 20 * hour)
  offered = visit(pufflet, asleep.pet, [Act { at: each(6, 20) * hour, care: :feed }], 20 * hour)
  expect offered.diary.last()?.event == :refused(:feed, :asleep)
  expect offered.pet == asleep.pet and offered.status.is_starving
}

test "after its clock is reset, a pet goes on from where it was" {
  before = visit(pufflet, lay_egg(pufflet, 90 * day), [], 91 * day)
  expect visit(pufflet, before.pet, [], hour).pet == before.pet

  after = visit(pufflet, reset_clock(pufflet, before.pet, 0), [], hour)
  expect after.status == visit(pufflet, before.pet, [], 91 * day + hour).status
  expect after.status.age == day + hour
}

test "acts that are out of order, or later than now, all happen" {
  acts = [Act { at: 6 * hour, care: :feed }, Act { at: 2 * hour, care: :play }]
  seen = visit(pufflet, lay_egg(pufflet, 0), acts, 5 * hour)
  expect seen.diary.last_items(4).map(entry => (entry.at, entry.event)) == [
    (6 * hour, :accepted(:feed)),
    (6 * hour, :clock_behind(4 * hour)),
    (6 * hour, :accepted(:play)),
    (6 * hour, :clock_behind(hour)),
  ]
}

test "good care that's listed newest first comes too late, and the diary shows it" {
  acts = star_care(0, 10)
  in_order = visit(pufflet, lay_egg(pufflet, 0), acts, 10 * day)
  expect in_order.status.form == "Starpuff" and lateness(in_order.diary) == []
  expect in_order.status.upbringing == Upbringing { mistakes: 0, games: 20 }

  lost = visit(pufflet, lay_egg(pufflet, 0), acts.reversed(), 10 * day)
  expect lost.status.stage == :child and lost.status.is_ill
  expect lost.status.upbringing == Upbringing { mistakes: 31, games: 0 }
  expect lateness(lost.diary) == acts.reversed()[4..].map(act => 9 * day + 12 * hour - act.at)
}

test "an act that's passed after a later look, or twice, is given in the pet's present" {
  game = Act { at: 6 * hour, care: :play }
  looked = visit(pufflet, lay_egg(pufflet, 0), [], 7 * hour).pet
  expect events_from(visit(pufflet, looked, [game], 7 * hour), 0)
    == [(7 * hour, :clock_behind(hour)), (7 * hour, :accepted(:play))]

  twice = visit(pufflet, lay_egg(pufflet, 0), [game, game], 7 * hour)
  expect twice.status.upbringing.games == 2 and lateness(twice.diary) == []
}

test "a pet that was left for a year can be nursed back" {
  now = 365 * day
  left = visit(pufflet, lay_egg(pufflet, 0), [], now)
  expect left.status.is_ill and left.status.is_starving and not left.status.has_departed

  acts = [Care.wake, :medicine, :feed, :feed].map(care => Act { at: now, care })
  nursed = visit(pufflet, left.pet, acts, now).status
  expect not nursed.is_ill and not nursed.is_hungry and nursed.form == "Grumble"
}

test "a century in which nothing happens takes little memory" {
  stone = Species {
    ..pufflet,
    lifespan: (1 << 32) - 1,
    growth: Growth { ..pufflet.growth, thriving_rate: 0 },
  }

  allocated = sim.bytes_allocated(() => {
    expect visit(stone, lay_egg(stone, 0), [], 36_500 * day).diary.is_empty()
  })

  expect allocated < 100_000
}

test "unreadable bytes are refused" {
  expect visit(pufflet, "", [], 0) fails :wrong_size(0)
  expect reset_clock(pufflet, [u8(0); 40], 0) fails :damaged
}

test "the story of a year alone" {
  seen = visit(pufflet, lay_egg(pufflet, 0), [Act { at: 6 * hour, care: :feed }], 365 * day)
  expect diary_text(seen.diary) == """
       0d 00h05  I hatched!
       0d 05h05  My tummy is rumbling.
       0d 06h00  You fed me. Yum!
       0d 10h00  I made a mess. Sorry.
       0d 11h00  My tummy is rumbling.
       0d 14h00  I called and called, but nobody came.
       0d 18h00  I called and called, but nobody came.
       0d 18h05  I fell asleep.
       1d 03h05  I woke up.
       1d 06h45  I'm starving.
       1d 07h00  I called and called, but nobody came.
       1d 11h00  I called and called, but nobody came.
       1d 14h22  I feel ill.
       1d 15h00  From then until 3d 18h50, I slept 3 times and called for you 7 times.
       4d 04h05  I'm not a baby any more.
       4d 06h50  From then until 23d 18h50, I slept 20 times and called for you 60 times.
      24d 04h05  I'm all grown up!
      24d 06h50  From then until 364d 18h50, I slept 341 times and called for you 1,023 times.

    """
}

test "one change of the clock is told once, though each late time has an entry" {
  looked = visit(pufflet, lay_egg(pufflet, 0), [], 7 * hour).pet
  seen = visit(pufflet, looked, acts_at(6 * hour, [:feed, :play]), 6 * hour)
  behind: Event = :clock_behind(hour)
  expect seen.diary.map(entry => entry.event)
    == [behind, :accepted(:feed), behind, :accepted(:play), behind]
  expect diary_text(seen.diary) == """
       0d 07h00  Your clock went backward. I'm not fooled.
       0d 07h00  You fed me. Yum!
       0d 07h00  We played a game!

    """
}

test "a clock that goes back at two ages is told twice" {
  acts = acts_at(7 * hour, [:feed]) + [6, 9, 8].map(hours => Act { at: hours * hour, care: :play })
  text = diary_text(visit(pufflet, lay_egg(pufflet, 0), acts, 9 * hour).diary)
  expect text.lines().filter(line => line.contains("clock")) == [
    "   0d 07h00  Your clock went backward. I'm not fooled.",
    "   0d 09h00  Your clock went backward. I'm not fooled.",
  ]
}
