// Takes a pet through the times that its app reports, and writes its diary.

part timeline_rules, proofs/timelines

import ./care { Care }
import ./diary { Entry, Event, each_event, only_if, routine_between, stamped, told }
import ./life {
  Life, Turn, Turns, changes, listed, lowest_turn_is_first, nothing_is_told, ticks_add_up,
  told_adds_up,
}
import ./pet { Pet, Time }
import ./species { Age, Species }

pub data Act { at: Time, care: Care }

// A pet that was saved alive departs at once if a new table's lifespan is already over. Format 1
// doesn't say whether its pet was alive, and a departure mustn't be told twice.
pub fn open_diary(pet: Pet, species: Species, edit diary: List<Entry>) {
  claim diary == old diary + told_at_start(pet, species)

  was_alive = not pet.is_unsettled and not pet.life.is_departure_final
  if was_alive and pet.life.has_departed(species) { diary.push(entry_now(pet, :departed)) }
}

// An act that's dated before the pet's clock happens at the pet's clock, so it can't rewrite the
// past.
pub fn perform(edit pet: Pet, species: Species, act: Act, edit diary: List<Entry>) {
  claim pet == after_act(old pet, species, act)
  claim if is_past(old diary, old pet) {
    diary == old diary + told_act(old pet, species, act) and is_past(diary, pet)
  }

  // Acts often come several to a second, and then there's nothing to catch up on.
  if act.at != pet.clock { catch_up(edit pet, species, act.at, edit diary) }

  reply = care.give(edit pet.life, species, act.care, pet.clock)
  if reply.response is some(event) { diary.push(entry_now(pet, event)) }
  if reply.sequel is some(event) { diary.push(entry_now(pet, event)) }
}

// Moves the pet forward to `now`. If it has already seen a later time, it stays as it is.
pub fn catch_up(edit pet: Pet, species: Species, now: Time, edit diary: List<Entry>) {
  claim pet == ticked_until(old pet, species, now)
  claim if is_past(old diary, old pet) {
    diary == old diary + told_until(old pet, species, now) and is_past(diary, pet)
  }

  // Each leap or jump is offered all the time that's left.
  claim before leap(from, _, most, _) { most == seconds_left(from, species, now) }
  claim before jump(from, _, most, _) { most == seconds_left(from, species, now) }
  claim terminates

  if now < pet.clock {
    diary.push(entry_now(pet, :clock_behind(pet.clock - now)))
    return
  }

  spec laid_at = old pet.clock - old pet.life.age
  while pet.clock < now and not pet.life.has_departed(species) {
    decreases now - pet.clock
    invariant ticked_until(pet, species, now) == ticked_until(old pet, species, now)
    invariant pet.clock - pet.life.age == laid_at, pet.clock <= now
    invariant if is_past(old diary, old pet) {
      diary + told_until(pet, species, now) == old diary + told_until(old pet, species, now)
        and is_past(diary, pet)
    }

    most = min(now - pet.clock, species.lifespan - pet.life.age)
    spec before = pet
    if pet.life.can_leap(species) {
      leap(edit pet, species, most, edit diary)
    } else {
      jump(edit pet, species, most, edit diary)
    }

    proof ticks_add_up(before.life, species, pet.clock - before.clock, now - pet.clock)
    proof told_adds_up(before.life, species, laid_at, pet.clock - before.clock, now - pet.clock)
    if pet.life.has_departed(species) { diary.push(entry_now(pet, :departed)) }
  }

  pet.clock = now
}

fn leap(edit pet: Pet, species: Species, most: Age, edit diary: List<Entry>) {
  require most >= 1, pet.life.can_live(species, most), pet.clock <= Int.max_value() - most
  require pet.life.can_leap(species)

  claim old pet.clock < pet.clock <= old pet.clock + most
  claim pet == ticked_until(old pet, species, pet.clock)
  claim if is_past(old diary, old pet) {
    diary + farewell(pet, species) == old diary + told_until(old pet, species, pet.clock)
      and is_past(diary, pet)
  }

  claim before Life.leap(_, _, offered, _, _) { offered == most }

  laid_at = pet.clock - pet.life.age  // This is negative if the clock was reset to a small time.
  turns = pet.life.leap(species, most, laid_at, edit diary)
  pet.clock = laid_at + pet.life.age

  spec early = pet.life.age - old pet.life.age - 1
  spec earlier = old diary + told(old pet.life, species, laid_at, early)
  proof ticks_add_up(old pet.life, species, early, 1)
  spec last = (old pet.life).ticked(species, early)
  spec ending = entries_now(pet, routine_between(species, last, pet.life))
  proof if is_past(old diary, old pet) { second_is_found(earlier, ending, pet.life.age) }
  if turns != 0 { insert_turns(edit diary, pet, turns) }
}

// A second's turns are listed before its call or nap, which the diary already has.
inline fn insert_turns(edit diary: List<Entry>, pet: Pet, turns: Turns) {
  spec first = start_of_second(old diary, pet.life.age)
  spec ahead = (old diary)[..first] + entries_now(pet, listed(turns))
  claim diary == ahead + (old diary)[first..]

  var place: Size = diary.size, left = turns
  while place > 0 and diary[place - 1].age == pet.life.age {
    invariant place <= diary.size and start_of_second(diary[..place], pet.life.age) == first

    place -= 1
  }

  while left != 0 {
    invariant place <= diary.size, diary[place..] == (old diary)[first..]
    invariant diary[..place] + entries_now(pet, listed(left)) == ahead

    proof lowest_turn_is_first(left)
    entry = entry_now(pet, Turn.all[left.trailing_zeros()].event)
    if place == diary.size { diary.push(entry) } else { diary.insert(place, entry) }
    place += 1
    left &= left - 1
  }
}

fn jump(edit pet: Pet, species: Species, most: Age, edit diary: List<Entry>) {
  require most >= 1, pet.life.can_live(species, most), pet.clock <= Int.max_value() - most

  claim old pet.clock < pet.clock <= old pet.clock + most
  claim pet == ticked_until(old pet, species, pet.clock)
  claim if is_past(old diary, old pet) {
    diary + farewell(pet, species) == old diary + told_until(old pet, species, pet.clock)
      and is_past(diary, pet)
  }

  before = copy pet.life
  pet.life = before.jumped(species, most)
  pet.clock += pet.life.age - before.age
  proof nothing_is_told(before, species, old pet.clock - before.age, pet.life.age - before.age - 1)
  note_changes(edit diary, species, before, pet)
}

inline fn note_changes(edit diary: List<Entry>, species: Species, before: Life, pet: Pet) {
  claim diary == old diary + entries_now(pet, changes(species, before, pet.life))
  claim if is_past(old diary, pet) { is_past(diary, pet) }

  each_event(species, before, pet.life, event => diary.push(entry_now(pet, event)))
}

fn entry_now(pet: Pet, event: Event) -> Entry { Entry { at: pet.clock, age: pet.life.age, event } }
