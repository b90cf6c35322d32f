import random
import ./tests/plain_story

// An event for each line, in their order.
fn every_event() -> List<Event> {
  var events: List<Event> = [:got_hungry, :began_starving, :made_mess, :fell_ill, :called_in_vain]
  events.extend([:fell_asleep, :woke, :departed, :clock_behind(1), :forgave])
  for stage in Stage.all { events.push(:grew(stage)) }
  for act in every_act { events.push(:accepted(act)) }
  for act in every_act {
    for reason in Refusal.all { events.push(:refused(act, reason)) }
  }

  events
}

fn hourly(events: [Event]) -> List<Entry> {
  List.filled_by(events.size, hours => Entry {
    at: 0,
    age: hours * 3600 + 60,
    event: events[hours],
  })
}

test "each entry has a line" {
  expect tell([]) == ""
  expect tell(hourly([:grew(:baby), :refused(:feed, :full), :accepted(:play), :fell_asleep])) == """
       0d 00h01  I hatched!
       0d 01h01  You tried to feed me, but I was full.
       0d 02h01  We played a game!
       0d 03h01  I fell asleep.

    """
}

test "a long routine is summed up, and what interrupts it is still told" {
  calls = List.filled(30, Event.called_in_vain)
  expect tell(hourly(calls + [:fell_asleep, :fell_ill, :woke])) == """
       0d 00h01  From then until 1d 06h01, I slept once and called for you 30 times.
       1d 07h01  I feel ill.
       1d 08h01  I woke up.

    """
}

// An app can pass any entries, such as those of one kind that it picked out of a diary.
test "a run of wakings alone is summed up in a whole sentence" {
  expect tell(hourly(List.filled(5, Event.woke)))
    == "   0d 00h01  From then until 0d 04h01, I woke up 5 times.\n"
}

// This doesn't use the plain version, so it would catch a mistake that the two share.
test "every summary says something true, and leaves out no nap or call" {
  deeds = [
    (Event.fell_asleep, "slept"),
    (Event.called_in_vain, "called for you"),
    (Event.woke, "woke up"),
  ]
  size = each(5..=10)
  for mix in 0..Int(3).pow(size) {
    run = List.filled_by(size, place => deeds[mix / Int(3).pow(place) % 3].0)
    text = tell(hourly(run))
    summary = text.cut_text(", I ").1?.strip_suffix(".\n") else panic("a long run is summed up")
    var said = summary.split_text(" and ").map(words => Text(words))
    for (event, verb) in deeds {
      count = run.count(other => other == event)
      truth = "{verb} {match count { 1 => "once"; 2 => "twice"; else => "{count} times" }}"
      if event != :woke { expect said.has(truth) == (count > 0) }
      said.retain(words => words != truth)
    }

    expect said == []
  }
}

test "care is never summed up" {
  text = tell(hourly(List.filled(9, Event.accepted(:play))))
  expect text.count("We played") == 9
}

test "a late clock is told once for each age in turn, and no other line is lost" (seed: u64) {
  var rng = random.new(seed)
  entries = List.filled_by(rng.below(30), _ => {
    events: [Event; 4] = [:clock_behind(1), :clock_behind(9), :accepted(:play), :woke]

    // These ages are in no order, and some only differ in their seconds.
    Entry { at: rng.below(3), age: [0, 1, 60][rng.below(3)], event: events[rng.below(4)] }
  })

  var ages = entries.filter(entry => entry.event is :clock_behind(_)).map(entry => entry.age)
  ages.dedup()
  text = tell(entries)
  expect text.lines().filter(line => line.contains("clock")).map(line => Text(line))
    == ages.map(age => "   0d 00h0{age / 60}  Your clock went backward. I'm not fooled.")
  expect text.count("We played") == entries.count(entry => entry.event == :accepted(:play))
  expect text == plain_story.tell(entries)
}

test "every event has the plain version's sentence" {
  entries = hourly(every_event())
  expect entries.size == lines.size
  for index, entry in entries { expect line_number(entry.event) == index }
  for entry in entries { expect tell([entry]) == plain_story.tell([entry]) }
}

test "any entries are told as the plain version tells them" (entries: List<Entry>) {
  expect tell(entries) == plain_story.tell(entries)
}

test "routines of any length and mix are told as the plain version tells them" (seed: u64) {
  var rng = random.new(seed), entries = List<Entry>()
  events = every_event()
  routine: [Event; 3] = [:woke, :fell_asleep, :called_in_vain]
  for _ in 0..8 {
    (first, kinds) = (rng.below(3), rng.between(1, 3))
    for _ in 0..rng.below(if rng.below(8) == 0 { 3000 } else { 20 }) {
      event = routine[(first + rng.below(kinds)) % 3]
      entries.push(Entry { at: 0, age: rng.below(1 << 32), event })
    }

    expect tell(entries) == plain_story.tell(entries)
    entries.push(Entry { at: 0, age: rng.below(1 << 32), event: events[rng.below(events.size)] })
  }
}
