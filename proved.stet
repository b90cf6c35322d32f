// The rules in NOTES.md, as laws about the package's public calls. Nothing imports this file.
//
// The laws are in laws/, by subject. Each states its rule in its `claim` lines, and the lines after
// those are its proof. The lemmas are in proofs/. A new law will probably need `a_visit_is_saved`,
// from proofs/visits.stet.

part laws/bedtime, laws/care, laws/clock, laws/diary, laws/forgiving, laws/forms, laws/updates
part proofs/clocks, proofs/counts, proofs/needs, proofs/nights, proofs/orders, proofs/readings
part proofs/settlings, proofs/visits

import ./bedtime { Bedtime, NightLength, day }
import ./care { given, keeps_the_bedtime, response, sequel }
import ./diary { next_events, only_if, routine_between, stamped, told, turns_between }
import ./forms { has_tag, tag_of }
import ./keypet {
  Act, Care, Entry, Event, Limit, Status, Time, lay_egg, reset_clock, visit, visit_within,
}
import ./life { Life, Stage, ticks_add_up, told_adds_up }
import ./pet { Pet, unpack }
import ./screen
import ./species { Age, Species }
import ./timeline { after_acts, ticked_until, told_act, told_acts, told_at_start, told_until }

pub spec fn tells(diary: [Entry], event: Event) -> Bool { diary.any(entry => entry.event == event) }

pub spec fn times_told(diary: [Entry], event: Event) -> Int {
  diary.count(entry => entry.event == event)
}
