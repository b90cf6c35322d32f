// Raises a pufflet for a week, leaves it for a year, tries to cheat, and nurses it back.

import keypet { Act, Care, Visit }
import keypet/stock { pufflet }

const hour = 3600
const day = 24 * hour

// A real app would use `Clock.now().seconds()`, and keep the pet's bytes in a file.
const start = 1_800_000_000

fn main() {
  egg = keypet.lay_egg(pufflet, start)
  first_day = keypet.visit(pufflet, egg, care_on(0), start + 13 * hour)
  show("The first day", first_day)

  var week = List<Act>()
  for days in 1..8 { week.extend(care_on(days)) }
  grown = keypet.visit(pufflet, first_day.pet, week, start + 7 * day + 13 * hour)
  show("A week of good care later, it's a {grown.status.form else "child"}", Visit {
    ..grown,
    diary: [],
  })

  now = start + 372 * day
  left = keypet.visit(pufflet, grown.pet, [], now)
  show("A year away", left)

  cheated = keypet.visit(pufflet, left.pet, [], start + 8 * day)
  show("Setting the clock back", cheated)

  nursing = [Care.wake, :medicine, :clean, :feed, :feed, :play].map(care => Act { at: now, care })
  show("Making up for it", keypet.visit(pufflet, cheated.pet, nursing, now))
}

// Returns a day's care, which comes in the morning, at midday and in the evening.
fn care_on(days: Int) -> List<Act> {
  var acts = List<Act>()
  if days > 0 {
    acts.push(Act { at: start + days * day + hour, care: :wake })
  }

  for hours in [1, 6, 12] {
    at = start + days * day + hours * hour
    for care in [Care.clean, :feed, :play] { acts.push(Act { at, care }) }
  }

  acts
}

fn show(title: Str, visit: Visit) {
  screen = visit.screen.text()
  Console.print("{title}\n╭{"─".repeat(32)}╮")
  for line in screen.lines() { Console.print("│{line}│") }
  Console.print("╰{"─".repeat(32)}╯\n{keypet.diary_text(visit.diary)}")
}
