// A keychain pet that catches up on the time that its app wasn't running.
//
// The app keeps 48 bytes. Each visit takes those bytes, the acts of care since the last visit and
// the time, and returns new bytes. Nothing here reads a clock or a file, or draws a random number.

pub module

must not panic

import ./bedtime { Nights, day }
import ./care
import ./diary
import ./forms { kept_form }
import ./life { Life }
import ./pet { Pet, unpack }
import ./screen
import ./species { Age, Form, Species, Upbringing }
import ./story
import ./timeline {
  after_acts, catch_up, is_past, open_diary, perform, ticked_until, told_acts, told_at_start,
  told_until,
}

pub type Act = timeline.Act
pub type Bedtime = bedtime.Bedtime
pub type Care = care.Care
pub type Entry = diary.Entry
pub type Event = diary.Event
pub type Messes = life.Messes
pub type NightLength = bedtime.NightLength
pub type Packed = pet.Packed
pub type Refusal = care.Refusal
pub type Screen = screen.Screen
pub type Stage = life.Stage
pub type Time = pet.Time
pub type Unreadable = pet.Unreadable

// The longest absence that an app believes, in seconds.
pub type Limit = Int where it >= 0

// A visit's furthest time was this many seconds past the latest time in the save.
pub data TooFarAhead { seconds: Int }

TooFarAhead is Shown {
  fn text(self) -> Text {
    ahead = @seconds.with_noun("second", "seconds")
    "the visit is {ahead} ahead of the pet, which is over its limit"
  }
}

// The acts that have nothing to do with a bedtime, for an app's menu.
pub const everyday_care: [Care; 6] = care.everyday_care

pub data Visit { pet: Packed, status: Status, screen: Screen, diary: List<Entry> }

// How a pet is doing. One that has departed stays as it was in its last second.
pub data Status {
  age: Age,
  stage: Stage,
  form: Text?,  // The name of its form, once it's an adult.
  upbringing: Upbringing,
  messes: Messes,
  is_hungry: Bool,
  is_starving: Bool,
  is_asleep: Bool,
  is_ill: Bool,
  has_departed: Bool,
  is_night: Bool,
  bedtime: BedtimeStatus?,
}

pub data BedtimeStatus {
  length: NightLength,
  seconds_to_change: Int,  // Until morning if it's night, and otherwise until nightfall. Never 0.
}

// Whether every field is true of a life. This mustn't use the helpers that `status_of` does.
internal spec fn Status.describes(self, state: Life, species: Species, form: Form) -> Bool {
  is_form_right = match @form {
    some(name) => state.stage == :adult and name == form.name
    none => state.stage != :adult
  }

  is_night_right = match state.nights {
    some(nights) => @bedtime is some(shown) and shown.describes(nights, state.age, @is_night)
    none => @bedtime is none and not @is_night
  }

  is_form_right
    and is_night_right
    and @age == state.age
    and @stage == state.stage
    and @upbringing == state.upbringing
    and @messes == state.messes
    and @is_hungry == (state.stage != :egg and state.hunger >= species.appetite.hungry_at)
    and @is_starving == (state.stage != :egg and state.hunger >= species.appetite.starving_at)
    and @is_asleep == state.is_asleep
    and @is_ill == state.is_ill
    and @has_departed == (state.is_departure_final or state.age >= species.lifespan)
}

// Whether the change that it counts down to is the first after some age, and is of the right kind.
internal spec fn BedtimeStatus.describes(self, nights: Nights, age: Age, is_night: Bool) -> Bool {
  nightfall = age + @seconds_to_change - if is_night { @length } else { 0 }
  @length == nights.length
    and (nightfall - nights.first_nightfall) % day == 0
    and 1 <= @seconds_to_change <= if is_night { @length } else { day - @length }
}

pub fn lay_egg(species: Species, now: Time) -> Packed {
  // Every egg starts the same life, whatever the date.
  claim unpack(species, result)
    == Pet { species_id: species.id, clock: now, life: Life {} }.settled_by(species)

  life = Life { is_departure_final: species.lifespan == 0 }
  Pet { species_id: species.id, clock: now, life }.pack()
}

// Gives the acts in the order that they're listed, each at its time, and then catches up to `now`.
// A time that's earlier than one that the pet has seen counts as that later time, so pass acts
// oldest first, once each, and before any look at a later time.
pub fn visit(species: Species, saved: [u8], acts: [Act], now: Time) -> Visit fails Unreadable {
  // Any pet that can be read is accepted, and gets exactly the bytes that ticking would give it.
  claim if unpack(species, saved) returns start {
    spec ticked = ticked_until(after_acts(start, species, acts), species, now)
    succeeds
      and result.pet == ticked.settled_by(species).pack()
      and result.status.describes(ticked.life, species, ticked.form_in(species))
  }

  claim if unpack(species, saved) fails problem { fails problem }

  // Its screen is drawn from the same pet.
  claim if unpack(species, saved) returns start {
    spec ticked = ticked_until(after_acts(start, species, acts), species, now)
    succeeds and result.screen == screen.draw(ticked.life, species, ticked.form_in(species))
  }

  // Its diary has exactly the entries that ticking would write, after any departure that's overdue.
  claim if unpack(species, saved) returns start {
    spec cared = after_acts(start, species, acts)
    spec ticked = told_acts(start, species, acts) + told_until(cared, species, now)
    succeeds and result.diary == told_at_start(start, species) + ticked
  }

  // It doesn't cut an absence into pieces, except at its acts.
  claim before catch_up(_, _, until, _) { until == now or acts.any(act => act.at == until) }

  // It takes the slower jumps only for an egg, a pet with a bedtime, or a meter that a new table
  // left past its limit.
  claim before Life.jumped(state, _, _) {
    state.stage == :egg
      or state.nights is not none
      or state.waiting >= species.patience_seconds
      or state.fatigue > species.sleep.exhausted_at
  }

  claim never panics
  claim terminates

  var visited = unpack(species, saved), entries = List<Entry>()
  room = likely_entries(visited, species, acts.size, now)
  entries.reserve(room)
  open_diary(visited, species, edit entries)
  spec start = visited
  for index, act in acts {
    invariant visited == after_acts(start, species, acts[..index])

    // The diary so far is the one that ticking through those acts would write.
    invariant entries == told_at_start(start, species) + told_acts(start, species, acts[..index])
    invariant is_past(entries, visited)  // `perform` only promises its entries for such a diary.

    perform(edit visited, species, act, edit entries)
  }

  catch_up(edit visited, species, now, edit entries)

  // A quiet species leaves most of the room empty, and the app may keep its diaries.
  if room > 4 * entries.size + 32 { entries.shrink_to_fit() }

  form = kept_form(species, visited.form_tag, visited.life.upbringing)
  Visit {
    pet: visited.settled(species, form).pack(),
    status: status_of(visited.life, species, form),
    screen: screen.draw(visited.life, species, form),
    diary: entries,
  }
}

// Visits as `visit` does, unless `now` or any act's time is more than `limit` seconds past the
// latest time in the save. Then the whole visit is refused, so one wrong time can't end the pet.
pub fn visit_within(species: Species, saved: [u8], acts: [Act], now: Time, limit: Limit) -> Visit
    fails Unreadable | TooFarAhead {
  claim if unpack(species, saved) fails problem { fails Unreadable(same) and same == problem }

  // It refuses just the visits that have a time past the limit, and changes nothing in the others.
  claim if unpack(species, saved) returns start {
    if is_no_later(acts, now, start.clock + limit) {
      succeeds and result == visit(species, saved, acts, now)
    } else {
      fails TooFarAhead { seconds } and is_furthest(acts, now, start.clock + seconds)
    }
  }

  claim never panics
  claim terminates

  latest = unpack(species, saved).clock
  var furthest = now
  for act in acts { furthest = max(furthest, act.at) }
  if furthest - latest > limit { fail TooFarAhead { seconds: furthest - latest } }

  visit(species, saved, acts, now)
}

// Whether none of a visit's times is later than some time.
spec fn is_no_later(acts: [Act], now: Time, time: Int) -> Bool {
  now <= time and every act in acts { act.at <= time }
}

spec fn is_furthest(acts: [Act], now: Time, time: Int) -> Bool {
  is_no_later(acts, now, time) and (now == time or any act in acts { act.at == time })
}

// Tells the pet that its latest moment is now called `now`, and lets no time pass. Use it when the
// app's clock has been corrected or restarted, or the pet would wait for it to catch up.
pub fn reset_clock(species: Species, saved: [u8], now: Time) -> Packed fails Unreadable {
  claim if unpack(species, saved) fails problem { fails problem }

  Pet { ..unpack(species, saved), clock: now }.pack()
}

// Tells a diary in English, a line to an entry, with long runs of naps and calls summed up. A late
// clock isn't told again at the same age.
pub fn diary_text(entries: [Entry]) -> Text { story.tell(entries) }

// Guesses the size of a diary's first year, so that it seldom has to grow. Most pets have an event
// every few hours.
fn likely_entries(start: Pet, species: Species, act_count: Size, now: Time) -> Int {
  seconds = max(min(now - start.clock, species.lifespan - start.life.age), 0)
  min(seconds, 366 * 86_400) / (4 * 3600) + act_count + 8
}

fn status_of(state: Life, species: Species, form: Form) -> Status {
  Status {
    age: state.age,
    stage: state.stage,
    form: if state.stage == :adult { form.name } else { none },
    upbringing: state.upbringing,
    messes: state.messes,
    is_hungry: state.is_hungry(species),
    is_starving: state.is_starving(species),
    is_asleep: state.is_asleep,
    is_ill: state.is_ill,
    has_departed: state.has_departed(species),
    is_night: state.is_night(),
    bedtime: state.nights.map(nights => {
      BedtimeStatus {
        length: nights.length,
        seconds_to_change: nights.seconds_to_change(state.age),
      }
    }),
  }
}
