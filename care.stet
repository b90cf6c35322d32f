// What an owner can do for a pet, and when the pet says no.

part care_rules

import ./diary { Event }
import ./life { Life }
import ./meter { pick }
import ./species { Species, Upbringing }

pub type Care = feed | play | clean | medicine | tuck_in | wake

pub type Refusal =
  | unhatched
  | departed
  | asleep
  | awake
  | full
  | tired
  | not_tired
  | ill
  | not_ill
  | already_clean

// Gives an act of care, which takes no time. Returns the event that says how the pet took it.
//
// Neither the act nor the answer can be predicted, so the answer is looked up, and every act's
// effect is worked out and then kept or dropped.
pub inline fn give(edit life: Life, species: Species, care: Care) -> Event {
  claim result == response(old life, species, care)
  claim life == given(old life, species, care)

  // An act that isn't accepted changes nothing.
  claim result == :accepted(care) or life == old life

  if life.has_departed(species) { return :refused(care, :departed) }
  if life.stage == :egg { return :refused(care, :unhatched) }

  mood = Mood {
    is_asleep: life.is_asleep,
    is_peckish: life.hunger >= species.appetite.peckish_at,
    is_ill: life.is_ill,
    is_drowsy: life.fatigue >= species.sleep.drowsy_at,
    is_dirty: life.messes > 0,
  }

  answer = answers[Int(care) * 32 + mood.number()]

  life.hunger = max(life.hunger - pick(answer.eats, species.appetite.meal, 0), 0)
  life.is_digesting = life.is_digesting | answer.eats
  tired = min(life.fatigue + species.sleep.game, species.sleep.exhausted_at)
  life.fatigue = pick(answer.plays, tired, life.fatigue)
  if life.stage != :adult {
    life.upbringing.games = min(life.upbringing.games + Int(answer.plays), 255)
  }

  life.messes = pick(answer.is_cleaned, 0, life.messes)
  life.germs = pick(answer.is_cured, 0, life.germs)
  life.is_ill = life.is_ill & (not answer.is_cured)
  life.is_asleep = answer.is_asleep

  needs = Int(life.is_hungry(species)) + Int(life.is_ill) + life.messes
  life.waiting = pick(needs + Int(answer.refuses) == 0, 0, life.waiting)
  answer.event
}

// All that a hatched pet's answer depends on.
data Mood { is_asleep: Bool, is_peckish: Bool, is_ill: Bool, is_drowsy: Bool, is_dirty: Bool }

inline fn Mood.number(self) -> Int {
  Int(@is_asleep)
    + 2 * Int(@is_peckish)
    + 4 * Int(@is_ill)
    + 8 * Int(@is_drowsy)
    + 16 * Int(@is_dirty)
}

fn Mood.numbered(number: Int) -> Mood {
  Mood {
    is_asleep: (number & 1) != 0,
    is_peckish: (number & 2) != 0,
    is_ill: (number & 4) != 0,
    is_drowsy: (number & 8) != 0,
    is_dirty: (number & 16) != 0,
  }
}

fn Mood.refusal(self, care: Care) -> Refusal? {
  match care {
    :feed | :play | :tuck_in if @is_asleep => :asleep
    :feed if not @is_peckish => :full
    :play if @is_ill => :ill
    :play if @is_drowsy => :tired
    :tuck_in if not @is_drowsy => :not_tired
    :clean if not @is_dirty => :already_clean
    :medicine if not @is_ill => :not_ill
    :wake if not @is_asleep => :awake
    else => none
  }
}

data Answer {
  event: Event,
  is_asleep: Bool,  // Whether the pet is asleep afterward.
  refuses: Bool = false,
  eats: Bool = false,
  plays: Bool = false,
  is_cleaned: Bool = false,
  is_cured: Bool = false,
}

fn Mood.answer(self, care: Care) -> Answer {
  if @refusal(care) is some(reason) {
    return Answer { event: :refused(care, reason), is_asleep: @is_asleep, refuses: true }
  }

  accepted = Answer { event: :accepted(care), is_asleep: @is_asleep }
  match care {
    :feed => Answer { ..accepted, eats: true }
    :play => Answer { ..accepted, plays: true }
    :clean => Answer { ..accepted, is_cleaned: true }
    :medicine => Answer { ..accepted, is_cured: true }
    :tuck_in => Answer { ..accepted, is_asleep: true }
    :wake => Answer { ..accepted, is_asleep: false }
  }
}

// The answer to each act in each of the 32 moods.
const answers: List<Answer> = List.filled_by(Care.all.size * 32, index => {
  Mood.numbered(index % 32).answer(Care.all[index / 32])
})
