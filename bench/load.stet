// A toy app's load: 10,000 pufflets, each visited 100 times from its last saved bytes.
//
//   load [PASSES] [together] [check]
//
// A pass is a million visits. A visit's acts are spread over the time since the last one, or with
// `together` they all come at its end. With `check`, the digest covers every entry and every byte
// of text, so that two builds can be compared. A second digest then leaves out each pet's visits
// from the first in which it forgives, so that it can be compared with versions that never did.

import crc
import keypet { Act, Visit, everyday_care }
import random
import keypet/stock { pufflet }

const hour = 3600
const day = 24 * hour
const month = 30 * day
const launch = 1_800_000_000

const pet_count = 10_000
const visits_each = 100

data Saved { bytes: keypet.Packed, seen_at: keypet.Time, has_forgiven: Bool = false }

fn main() {
  words = Env.args()
  passes = words.first()?.to_int() else 1
  are_acts_together = words.any(word => word == "together")
  is_checking = words.any(word => word == "check")

  var rng = random.new(1), acts = List<Act>(), digest: u64 = 0
  var early_visits = 0, early_digest: u64 = 0
  for _ in 0..passes {
    var pets = List.filled_by(pet_count, _ => {
      laid_at = launch + rng.below(12 * month)
      Saved { bytes: keypet.lay_egg(pufflet, laid_at), seen_at: laid_at }
    })

    for _ in 0..visits_each {
      for edit pet in pets {
        now = pet.seen_at + absence(edit rng)
        choose_acts(edit rng, if are_acts_together { now } else { pet.seen_at }, now, edit acts)
        visit = keypet.visit(pufflet, pet.bytes, acts, now)
        story = keypet.diary_text(visit.diary)
        digest = digest *% 31 +% glance(visit, story)
        (pet.bytes, pet.seen_at) = (visit.pet, now)
        if not is_checking { continue }

        sum = checksum(visit, story)
        digest +%= sum
        if visit.diary.any(entry => entry.event == :forgave) { pet.has_forgiven = true }
        if not pet.has_forgiven {
          early_visits += 1
          early_digest = early_digest *% 31 +% glance(visit, story) +% sum
        }
      }
    }
  }

  Console.print("{passes * pet_count * visits_each} visits, digest {digest}")
  if is_checking {
    Console.print("{early_visits} before any forgiving, digest {early_digest}")
  }
}

fn absence(edit rng: random.Rng) -> Int {
  match rng.below(10) {
    0..=6 => rng.between(hour, 12 * hour)
    7..=8 => rng.between(day, 14 * day)
    else => rng.between(month, 12 * month)
  }
}

// Chooses up to five acts, in order of time.
fn choose_acts(edit rng: random.Rng, from: keypet.Time, until: keypet.Time, edit acts: List<Act>) {
  acts.clear()
  count = rng.below(6)
  share = (until - from) / max(count, 1)
  for index in 0..count {
    at = from + index * share + rng.below(share + 1)
    acts.push(Act { at, care: everyday_care[rng.below(everyday_care.size)] })
  }
}

// Reads the status, the screen and the story, as a display would.
fn glance(visit: Visit, story: Str) -> u64 {
  status = visit.status
  var sum = status.age + Int(status.stage) + status.messes + (status.form?.size else 0)
  sum += status.upbringing.mistakes + status.upbringing.games + story.size
  sum += Int(status.is_hungry) + Int(status.is_starving) + Int(status.is_asleep)
  sum += Int(status.is_ill) + Int(status.has_departed)

  var pixels: u32 = 0
  for row in visit.screen.rows { pixels +%= row }
  u64(sum) + pixels
}

fn checksum(visit: Visit, story: Str) -> u32 {
  // These are the bytes that format 2 had, so that the digest can be compared with that version's.
  // Its own CRC is left out, since with that, every pet's CRC would be the same.
  crc.crc32(crc.crc32(crc.crc32(0, [2]), visit.pet[1..36]), "{visit.diary}{story}")
}
