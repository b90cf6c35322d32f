// What an owner can do for a pet, and when the pet says no.

part care_rules

import ./bedtime { Bedtime, Nights, day }
import ./diary { Event, only_if }
import ./life { Life }
import ./meter { pick }
import ./pet { Time }
import ./species { Species, Upbringing }

pub type Care =
  | feed
  | play
  | clean
  | medicine
  | tuck_in
  | wake
  | set_bedtime(Bedtime)
  | remove_bedtime

// The acts that have nothing to do with a bedtime.
pub const everyday_care: [Care; 6] = [:feed, :play, :clean, :medicine, :tuck_in, :wake]

// One act of each kind. Any bedtime will do, since no table depends on which is set.
pub const every_act: List<Care> =
  everyday_care[..] + [:set_bedtime(Bedtime(0, 3600)), :remove_bedtime]

// Returns an act's place in `every_act`. The tables of answers and of the diary's lines are built
// in that order, and looked up by this.
pub table number_of(care: Care) -> Int {
  claim every_act[result] == care or (every_act[result], care) is (:set_bedtime(_), :set_bedtime(_))

  :feed           => 0
  :play           => 1
  :clean          => 2
  :medicine       => 3
  :tuck_in        => 4
  :wake           => 5
  :set_bedtime(_) => 6
  :remove_bedtime => 7
}

pub inline fn Care.is_about_bedtime(self) -> Bool { self is :set_bedtime(_) | :remove_bedtime }

pub type Refusal =
  | unhatched
  | departed
  | asleep
  | awake
  | full
  | tired
  | not_tired
  | ill
  | not_ill
  | already_clean

// All that the diary says of an act, in order.
pub data Reply {
  // That the act was accepted or refused. An app may set the same bedtime at every launch, and that
  // isn't news, so it gets none.
  response: Event?,
  sequel: Event? = none,  // That the pet forgave, or that a bedtime woke it or put it to sleep.
}

// Gives an act of care, which takes no time.
//
// Neither the act nor the answer can be predicted, so the answer is looked up, and every act's
// effect is worked out and then kept or dropped.
pub inline fn give(edit life: Life, species: Species, care: Care, now: Time) -> Reply {
  spec is_news = not keeps_the_bedtime(old life, species, care, now)
  spec told_next = sequel(old life, species, care, now)
  claim result.response == if is_news { response(old life, species, care) } else { none }
  claim told_next == if result.sequel is some(event) { [event] } else { [] }
  claim life == given(old life, species, care, now)

  // An act that isn't accepted changes nothing.
  claim result.response == :accepted(care) or life == old life

  if life.has_departed(species) { return Reply { response: :refused(care, :departed) } }
  if care.is_about_bedtime() {
    nights = if care is :set_bedtime(bedtime) { bedtime.nights_for(life.age, now) } else { none }
    if nights == life.nights { return Reply { response: none } }
    return Reply { response: :accepted(care), sequel: change_nights(edit life, nights) }
  }

  if life.stage == :egg { return Reply { response: :refused(care, :unhatched) } }

  mood = Mood {
    is_asleep: life.is_asleep,
    is_peckish: life.hunger >= species.appetite.peckish_at,
    is_ill: life.is_ill,
    is_drowsy: life.fatigue >= species.sleep.drowsy_at,
    is_dirty: life.messes > 0,
    is_night: life.is_night(),
  }

  answer = answers[number_of(care) * mood_count + mood.number()]
  could_forgive = life.can_forgive() and life.has_needs(species)

  life.hunger = max(life.hunger - pick(answer.eats, species.appetite.meal, 0), 0)
  life.is_digesting = life.is_digesting | answer.eats
  tired = min(life.fatigue + species.sleep.game, species.sleep.exhausted_at)
  life.fatigue = pick(answer.plays, tired, life.fatigue)
  if life.stage != :adult {
    life.upbringing.games = min(life.upbringing.games + Int(answer.plays), 255)
  }

  life.messes = pick(answer.is_cleaned, 0, life.messes)
  life.germs = pick(answer.is_cured, 0, life.germs)
  life.is_ill = life.is_ill & (not answer.is_cured)
  life.is_asleep = answer.is_asleep

  is_content = life.need_count(species) + Int(answer.refuses) == 0
  life.waiting = pick(is_content, 0, life.waiting)
  if could_forgive and is_content {
    life.upbringing.mistakes -= 1
    life.grace = 0
    return Reply { response: answer.event, sequel: :forgave }
  }

  Reply { response: answer.event }
}

// A change that turns day into night is a nightfall, and one that turns night into day is a
// morning. Returns the event, if the pet falls asleep or wakes.
inline fn change_nights(edit life: Life, nights: Nights?) -> Event? {
  was_night = life.is_night()
  life.nights = nights
  is_night = life.is_night()
  if life.stage == :egg or is_night == was_night or is_night == life.is_asleep { return none }

  life.is_asleep = is_night
  if is_night { :fell_asleep } else { :woke }
}

// All that a hatched pet's answer depends on.
data Mood {
  is_asleep: Bool,
  is_peckish: Bool,
  is_ill: Bool,
  is_drowsy: Bool,
  is_dirty: Bool,
  is_night: Bool,
}

const mood_count = 64

inline fn Mood.number(self) -> Int {
  Int(@is_asleep)
    + 2 * Int(@is_peckish)
    + 4 * Int(@is_ill)
    + 8 * Int(@is_drowsy)
    + 16 * Int(@is_dirty)
    + 32 * Int(@is_night)
}

fn Mood.numbered(number: Int) -> Mood {
  Mood {
    is_asleep: (number & 1) != 0,
    is_peckish: (number & 2) != 0,
    is_ill: (number & 4) != 0,
    is_drowsy: (number & 8) != 0,
    is_dirty: (number & 16) != 0,
    is_night: (number & 32) != 0,
  }
}

fn Mood.refusal(self, care: Care) -> Refusal? {
  match care {
    :feed | :play | :tuck_in if @is_asleep => :asleep
    :feed if not @is_peckish => :full
    :play if @is_ill => :ill
    :play if @is_drowsy => :tired
    :tuck_in if not @is_drowsy and not @is_night => :not_tired
    :clean if not @is_dirty => :already_clean
    :medicine if not @is_ill => :not_ill
    :wake if not @is_asleep => :awake
    else => none
  }
}

data Answer {
  event: Event,
  is_asleep: Bool,  // Whether the pet is asleep afterward.
  refuses: Bool = false,
  eats: Bool = false,
  plays: Bool = false,
  is_cleaned: Bool = false,
  is_cured: Bool = false,
}

fn Mood.answer(self, care: Care) -> Answer {
  if @refusal(care) is some(reason) {
    return Answer { event: :refused(care, reason), is_asleep: @is_asleep, refuses: true }
  }

  accepted = Answer { event: :accepted(care), is_asleep: @is_asleep }
  match care {
    :feed => Answer { ..accepted, eats: true }
    :play => Answer { ..accepted, plays: true }
    :clean => Answer { ..accepted, is_cleaned: true }
    :medicine => Answer { ..accepted, is_cured: true }
    :tuck_in => Answer { ..accepted, is_asleep: true }
    :wake => Answer { ..accepted, is_asleep: false }
    :set_bedtime(_) | :remove_bedtime => accepted
  }
}

// The answer to each everyday act in each mood.
const answers: List<Answer> = List.filled_by(everyday_care.size * mood_count, index => {
  Mood.numbered(index % mood_count).answer(everyday_care[index / mood_count])
})
