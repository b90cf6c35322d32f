// Tells a diary in the pet's own words.
//
// Each event's line is written out when the package is built, so only its age is left to fill in.

import ./care { Care, Refusal, every_act, number_of }
import ./diary { Entry, Event }
import ./life { Stage }
import ./line { Line }
import ./numbers { add_age, add_times }
import ./phrase { Phrase }
import ./species { Age }

// A longer run of naps and unanswered calls is summed up in one line.
const longest_routine_told = 4

// Returns a line for each entry, beginning with the pet's age in days, hours and minutes. One
// change of the clock can leave several entries at one age, and only the first of them gets a line.
pub fn tell(entries: [Entry]) -> Text {
  if entries.is_empty() { return "" }

  // A long diary is mostly routine, so this is nearly always enough.
  var text = List<Ascii>(), at: Size = 0, clock_told_at: Age? = none
  text.reserve((min(entries.size, 24) + 1) * 64)
  while at < entries.size {
    decreases entries.size - at

    // Half of all lines are about care, and those needn't look ahead for a routine.
    Entry { age, event, .. } = entries[at]
    if event is not :accepted(_) | :refused(_, _) and starts_with_long_routine(entries[at..]) {
      until.add_to(edit text, age)
      at += add_summary(edit text, entries[at..])
    } else if event is :clock_behind(_) and clock_told_at == age {
      at += 1
    } else {
      if event is :clock_behind(_) { clock_told_at = age }
      lines[line_number(event)].add_to(edit text, age)
      at += 1
    }
  }

  Text.of(text)
}

// The weights of a few entries add up to three counts, with a byte for each.
const a_sleep = 1
const a_call = 1 << 8
const a_break = 1 << 16

table weight(event: Event) -> Int {
  :fell_asleep    => a_sleep
  :called_in_vain => a_call
  :woke           => 0
  else            => a_break
}

inline fn starts_with_long_routine(entries: [Entry]) -> Bool {
  if entries.size <= longest_routine_told { return false }

  var total = 0
  for index in 0..longest_routine_told + 1 { total += weight(entries[index].event) }
  total < a_break
}

// Sums up the routine that the entries begin with, and returns how many of them it covers.
inline fn add_summary(edit text: List<Ascii>, entries: [Entry]) -> Size {
  require entries.size > 0

  claim 1 <= result <= entries.size

  first = weight(entries[0].event)
  var size: Size = 1, sleeps = Int(first == a_sleep), calls = Int(first == a_call)
  while size + 8 <= entries.size {
    var total = 0
    for index in 0..8 { total += weight(entries[size + index].event) }
    if total >= a_break { break }

    sleeps += total % a_call
    calls += total / a_call
    size += 8
  }

  while size < entries.size {
    total = weight(entries[size].event)
    if total >= a_break { break }

    sleeps += total % a_call
    calls += total / a_call
    size += 1
  }

  add_age(edit text, entries[size - 1].age)
  comma_i.add_to(edit text)
  if sleeps > 0 {
    slept.add_to(edit text)
    add_times(edit text, sleeps)
    if calls > 0 { and_also.add_to(edit text) }
  }

  if calls > 0 {
    called.add_to(edit text)
    add_times(edit text, calls)
  } else if sleeps == 0 {
    // Only entries that were picked out of a diary can be all wakings.
    woke.add_to(edit text)
    add_times(edit text, size)
  }

  full_stop.add_to(edit text)
  size
}

const until: Line<32> = Line<32>("From then until ")
const comma_i: Phrase<4> = Phrase<4>(", I ")
const slept: Phrase<8> = Phrase<8>("slept ")
const and_also: Phrase<8> = Phrase<8>(" and ")
const called: Phrase<16> = Phrase<16>("called for you ")
const woke: Phrase<8> = Phrase<8>("woke up ")
const full_stop: Phrase<2> = Phrase<2>(".\n")

// The lines come in four groups: remarks, growing, accepted acts and refused ones.
const lines: List<Line<80>> = every_sentence().map(sentence => Line<80>("{sentence}\n"))
const first_grew = Remark.all.size
const first_accepted = first_grew + Stage.all.size
const first_refused = first_accepted + every_act.size

fn every_sentence() -> List<Text> {
  var sentences = Remark.all.map(remark => Text(remark.sentence))
  for stage in Stage.all { sentences.push(announcement(stage)) }
  for act in every_act { sentences.push(thanks(act)) }
  for act in every_act {
    for reason in Refusal.all {
      sentences.push("You tried to {attempt(act)}, but {excuse(reason)}.")
    }
  }

  sentences
}

// Returns the place of an event's line in `lines`. A `match` would become an indirect jump, which
// is mispredicted more often than these branches.
inline fn line_number(event: Event) -> Int {
  if event is :refused(act, reason) {
    return first_refused + number_of(act) * Refusal.all.size + Int(reason)
  }

  if event is :accepted(act) { return first_accepted + number_of(act) }
  if event is :grew(stage) { return first_grew + Int(stage) }
  Int(remark_on(event) else panic("every other event has a remark"))
}

table remark_on(event: Event) -> Remark? {
  :got_hungry                                => :hungry
  :began_starving                            => :starving
  :made_mess                                 => :mess
  :fell_ill                                  => :ill
  :called_in_vain                            => :called
  :fell_asleep                               => :asleep
  :woke                                      => :awake
  :departed                                  => :goodbye
  :clock_behind(_)                           => :late_clock
  :forgave                                   => :forgiven
  :grew(_) or :accepted(_) or :refused(_, _) => none
}

table Remark | sentence: Str {
  hungry     | "My tummy is rumbling."
  starving   | "I'm starving."
  mess       | "I made a mess. Sorry."
  ill        | "I feel ill."
  called     | "I called and called, but nobody came."
  asleep     | "I fell asleep."
  awake      | "I woke up."
  goodbye    | "It's time for me to go. Goodbye."
  late_clock | "Your clock went backward. I'm not fooled."
  forgiven   | "You came in the end. I forgive you."
}

table announcement(stage: Stage) -> Str {
  :egg or :baby => "I hatched!"
  :child        => "I'm not a baby any more."
  :adult        => "I'm all grown up!"
}

table thanks(act: Care) -> Str {
  :feed           => "You fed me. Yum!"
  :play           => "We played a game!"
  :clean          => "You cleaned up after me."
  :medicine       => "You gave me medicine. Yuck, but I feel better."
  :tuck_in        => "You tucked me in."
  :wake           => "You woke me up."
  :set_bedtime(_) => "You set my bedtime."
  :remove_bedtime => "You took away my bedtime."
}

table attempt(act: Care) -> Str {
  :feed           => "feed me"
  :play           => "play with me"
  :clean          => "clean up"
  :medicine       => "give me medicine"
  :tuck_in        => "tuck me in"
  :wake           => "wake me"
  :set_bedtime(_) => "set my bedtime"
  :remove_bedtime => "take away my bedtime"
}

table excuse(reason: Refusal) -> Str {
  :unhatched     => "I was still an egg"
  :departed      => "I had gone"
  :asleep        => "I was asleep"
  :awake         => "I was awake"
  :full          => "I was full"
  :tired         => "I was too tired"
  :not_tired     => "I wasn't sleepy"
  :ill           => "I felt too ill"
  :not_ill       => "I wasn't ill"
  :already_clean => "there was no mess"
}
