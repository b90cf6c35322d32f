// What happened to a pet, and when.

import ./care { Care, Refusal }
import ./life { Life, Stage }
import ./pet { Time }
import ./species { Age, Species }

// Events that fall in the same second are listed in this order, up to `departed`.
pub type Event =
  | grew(Stage)
  | got_hungry
  | began_starving
  | made_mess
  | fell_ill
  | called_in_vain
  | fell_asleep
  | woke
  | departed
  | accepted(Care)
  | refused(Care, Refusal)
  | clock_behind(Int)  // The app's clock was this many seconds behind the pet's.
  | forgave  // The act just before took the latest call in vain off the count of mistakes.

pub data Entry { at: Time, age: Age, event: Event }

// Calls `note` with each event at the end of one jump, apart from departing.
pub inline fn each_event(species: Species, before: Life, after: Life, note: fn(Event)) {
  if after.stage != before.stage { note(:grew(after.stage)) }
  if after.is_hungry(species) and not before.is_hungry(species) { note(:got_hungry) }
  if after.is_starving(species) and not before.is_starving(species) { note(:began_starving) }
  if after.messes > before.messes { note(:made_mess) }
  if after.is_ill and not before.is_ill { note(:fell_ill) }

  // Without care, a wait only goes back to 0 when patience runs out.
  was_waiting = before.waiting > 0 or before.is_calling(species)
  if was_waiting and after.waiting == 0 { note(:called_in_vain) }

  if after.is_asleep != before.is_asleep {
    note(if after.is_asleep { :fell_asleep } else { :woke })
  }
}

// The diary of some seconds with no care, written one second at a time. The egg was laid when the
// clock read `laid_at`.
pub spec fn told(life: Life, species: Species, laid_at: Int, seconds: Int) -> [Entry] {
  decreases max(seconds, 0)

  claim every entry in result {
    life.age < entry.age <= life.age + seconds
      and entry.age <= species.lifespan
      and entry.at == laid_at + entry.age
  }

  claim if life.is_departure_final or life.age >= species.lifespan { result.is_empty() }

  if seconds <= 0 { return [] }
  last = life.ticked(species, seconds - 1)
  told(life, species, laid_at, seconds - 1)
    + stamped(next_events(last, species), laid_at, last.age + 1)
}

// Everything that happens in a life's next second.
pub spec fn next_events(life: Life, species: Species) -> [Event] {
  if life.is_departure_final or life.age >= species.lifespan { return [] }

  after = life.ticked(species, 1)
  turns_between(species, life, after)
    + routine_between(species, life, after)
    + only_if(life.age + 1 == species.lifespan, :departed)
}

pub spec fn turns_between(species: Species, before: Life, after: Life) -> [Event] {
  only_if(after.stage != before.stage, :grew(after.stage))
    + only_if(hunger_reaches(species.appetite.hungry_at, before, after), :got_hungry)
    + only_if(hunger_reaches(species.appetite.starving_at, before, after), :began_starving)
    + only_if(after.messes > before.messes, :made_mess)
    + only_if(after.is_ill and not before.is_ill, :fell_ill)
}

// A pet that hatches at a threshold reaches it then.
spec fn hunger_reaches(threshold: Int, before: Life, after: Life) -> Bool {
  (before.stage == :egg or before.hunger < threshold)
    and after.stage != :egg
    and threshold <= after.hunger
}

// The call and the nap between two moments that are one second apart.
pub spec fn routine_between(species: Species, before: Life, after: Life) -> [Event] {
  waited = before.waiting + Int(before.is_calling(species))
  can_call = before.stage != :egg and not before.is_night()
  only_if(can_call and waited >= species.patience_seconds, :called_in_vain)
    + only_if(after.is_asleep and not before.is_asleep, :fell_asleep)
    + only_if(before.is_asleep and not after.is_asleep, :woke)
}

// The entries for some events that happen at one age. No pet gets outside these ranges.
pub spec fn stamped(events: [Event], laid_at: Int, age: Int) -> [Entry] {
  claim every entry in result { entry.age == age }

  if not (0 <= age < 1 << 32 and 0 <= laid_at + age <= Int.max_value()) { return [] }
  events.map(event => Entry { at: laid_at + age, age, event })
}

pub spec fn only_if(happens: Bool, event: Event) -> [Event] {
  if happens { [event] } else { [] }
}
