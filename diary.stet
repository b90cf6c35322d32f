// What happened to a pet, and when.

import ./care { Care, Refusal }
import ./life { Life, Stage }
import ./pet { Time }
import ./species { Age, Species }

// Events that fall in the same second are listed in this order, up to `departed`.
pub type Event =
  | grew(Stage)
  | got_hungry
  | began_starving
  | made_mess
  | fell_ill
  | called_in_vain
  | fell_asleep
  | woke
  | departed
  | accepted(Care)
  | refused(Care, Refusal)
  | clock_behind(Int)  // The app's clock was this many seconds behind the pet's.

pub data Entry { at: Time, age: Age, event: Event }

// Calls `note` with each event at the end of one jump, apart from departing.
pub inline fn each_event(species: Species, before: Life, after: Life, note: fn(Event)) {
  if after.stage != before.stage { note(:grew(after.stage)) }
  if after.is_hungry(species) and not before.is_hungry(species) { note(:got_hungry) }
  if after.is_starving(species) and not before.is_starving(species) { note(:began_starving) }
  if after.messes > before.messes { note(:made_mess) }
  if after.is_ill and not before.is_ill { note(:fell_ill) }

  // Without care, a wait only goes back to 0 when patience runs out.
  was_waiting = before.waiting > 0 or before.is_calling(species)
  if was_waiting and after.waiting == 0 { note(:called_in_vain) }

  if after.is_asleep != before.is_asleep {
    note(if after.is_asleep { :fell_asleep } else { :woke })
  }
}

// The entries for some events that happen at one age. No pet gets outside these ranges.
pub spec fn stamped(events: [Event], laid_at: Int, age: Int) -> [Entry] {
  if not (0 <= age < 1 << 32 and 0 <= laid_at + age <= Int.max_value()) { return [] }
  events.map(event => Entry { at: laid_at + age, age, event })
}

pub spec fn only_if(happens: Bool, event: Event) -> [Event] {
  if happens { [event] } else { [] }
}
