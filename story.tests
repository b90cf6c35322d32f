fn hourly(events: [Event]) -> List<Entry> {
  List.filled_by(events.size, hours => Entry {
    at: 0,
    age: hours * 3600 + 60,
    event: events[hours],
  })
}

test "each entry has a line" {
  expect tell([]) == ""
  expect tell(hourly([:grew(:baby), :refused(:feed, :full), :accepted(:play), :fell_asleep])) == """
       0d 00h01  I hatched!
       0d 01h01  You tried to feed me, but I was full.
       0d 02h01  We played a game!
       0d 03h01  I fell asleep.

    """
}

test "a long routine is summed up, and what interrupts it is still told" {
  calls = List.filled(30, Event.called_in_vain)
  expect tell(hourly(calls + [:fell_asleep, :fell_ill, :woke])) == """
       0d 00h01  From then until 1d 06h01, I slept once and called for you 30 times.
       1d 07h01  I feel ill.
       1d 08h01  I woke up.

    """
}

test "care is never summed up" {
  text = tell(hourly(List.filled(9, Event.accepted(:play))))
  expect text.count("We played") == 9
}
