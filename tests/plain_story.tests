// The plain version of story.stet, which builds each line from its parts.

import ../care { Care, Refusal }
import ../diary { Entry, Event }
import ../species { Age }

// A longer run of naps and unanswered calls is summed up in one line.
const longest_routine_told = 4

// Returns a line for each entry, beginning with the pet's age in days, hours and minutes. A late
// clock gets none if the previous entry of that kind has the same age.
pub fn tell(entries: [Entry]) -> Text {
  var text = "", clock_ages = List<Age>()
  for run in entries.chunks_by(entry => is_routine(entry.event)) {
    if run.size > longest_routine_told and is_routine(run[0].event) {
      text.add("{age_text(run[0].age)}  {summary(run)}\n")
    } else {
      for entry in run {
        is_about_clock = entry.event is :clock_behind(_)
        is_repeat = is_about_clock and clock_ages.last() == entry.age
        if is_about_clock { clock_ages.push(entry.age) }
        if not is_repeat { text.add("{age_text(entry.age)}  {sentence(entry.event)}\n") }
      }
    }
  }

  text
}

fn is_routine(event: Event) -> Bool { event is :fell_asleep | :woke | :called_in_vain }

fn summary(run: [Entry]) -> Text {
  require run.size > 0

  sleeps = run.count(entry => entry.event == :fell_asleep)
  calls = run.count(entry => entry.event == :called_in_vain)
  var deeds = List<Text>()
  if sleeps > 0 { deeds.push("slept {times(sleeps)}") }
  if calls > 0 { deeds.push("called for you {times(calls)}") }
  if deeds.is_empty() { deeds.push("woke up {times(run.size)}") }
  "From then until {age_text(run[run.size - 1].age).trim()}, I {deeds.join(" and ")}."
}

fn times(count: Int) -> Text {
  match count {
    1 => "once"
    2 => "twice"
    else => "{count.with_commas()} times"
  }
}

fn age_text(age: Age) -> Text {
  (days, hours, minutes) = (age / 86_400, age / 3600 % 24, age / 60 % 60)
  "{days}d {hours.zero_pad(2)}h{minutes.zero_pad(2)}".pad_start(11)
}

table sentence(event: Event) -> Text {
  :grew(:egg) or :grew(:baby) => "I hatched!"
  :grew(:child)               => "I'm not a baby any more."
  :grew(:adult)               => "I'm all grown up!"
  :got_hungry                 => "My tummy is rumbling."
  :began_starving             => "I'm starving."
  :made_mess                  => "I made a mess. Sorry."
  :fell_ill                   => "I feel ill."
  :called_in_vain             => "I called and called, but nobody came."
  :fell_asleep                => "I fell asleep."
  :woke                       => "I woke up."
  :departed                   => "It's time for me to go. Goodbye."
  :accepted(act)              => thanks(act)
  :refused(act, reason)       => "You tried to {attempt(act)}, but {excuse(reason)}."
  :clock_behind(_)            => "Your clock went backward. I'm not fooled."
  :forgave                    => "You came in the end. I forgive you."
}

table thanks(act: Care) -> Str {
  :feed           => "You fed me. Yum!"
  :play           => "We played a game!"
  :clean          => "You cleaned up after me."
  :medicine       => "You gave me medicine. Yuck, but I feel better."
  :tuck_in        => "You tucked me in."
  :wake           => "You woke me up."
  :set_bedtime(_) => "You set my bedtime."
  :remove_bedtime => "You took away my bedtime."
}

table attempt(act: Care) -> Str {
  :feed           => "feed me"
  :play           => "play with me"
  :clean          => "clean up"
  :medicine       => "give me medicine"
  :tuck_in        => "tuck me in"
  :wake           => "wake me"
  :set_bedtime(_) => "set my bedtime"
  :remove_bedtime => "take away my bedtime"
}

table excuse(reason: Refusal) -> Str {
  :unhatched     => "I was still an egg"
  :departed      => "I had gone"
  :asleep        => "I was asleep"
  :awake         => "I was awake"
  :full          => "I was full"
  :tired         => "I was too tired"
  :not_tired     => "I wasn't sleepy"
  :ill           => "I felt too ill"
  :not_ill       => "I wasn't ill"
  :already_clean => "there was no mess"
}
