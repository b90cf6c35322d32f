# keypet
This package is a keychain pet for an app that can't keep running while its owner is away. Your app keeps 48 bytes. At each launch it passes them in with the time and any acts of care, and the pet catches up on all that it missed. You get back new bytes, the pet's status, a small screen and a diary. The package itself reads no clock and no file.

## Keeping a pet
Add the package with `stet add PATH/TO/keypet toys/keypet`. This whole app keeps a pufflet, the species that comes with it, in a file.

```stet
import io
import toys/keypet { Act }
import toys/keypet/stock { pufflet }

fn main() {
  now = max(Clock.now().seconds(), 0)
  saved = io.read("pet.save") catch io.Error { reason: :missing, .. } {
    copy keypet.lay_egg(pufflet, now)[..]
  }

  var acts = List<Act>()
  if Env.args().any(word => word == "feed") { acts.push(Act { at: now, care: :feed }) }

  visit = keypet.visit(pufflet, saved, acts, now)
  io.save("pet.save", visit.pet)

  Console.print(visit.screen.text())
  Console.print(keypet.diary_text(visit.diary))
}
```

Launch it with `feed`. The first time, it lays an egg and prints this. The egg hatches five minutes later, and each later launch tells what has happened since the one before.

```text
             ▄▀▀▀▀▄
           ▄▀  ██  ▀▄
          ▄▀▄▄      ▀▄
          █ ▀▀    ██ █
          ▀▄  ██    ▄▀
            ▀▀▄▄▄▄▀▀
   0d 00h00  You tried to feed me, but I was still an egg.
```

| Call | What it does |
|-|-|
| `lay_egg(species, now)` | Returns the bytes of a new pet. Times are in seconds, from any start that you like. |
| `visit(species, saved, acts, now)` | Gives the acts in the order that they're listed, and catches up to `now`. Returns the `pet`, its `status`, its `screen` and its `diary`. It fails with `Unreadable` if the bytes are damaged or belong to another species. |
| `visit_within(species, saved, acts, now, limit)` | Does the same, but refuses a time that's too far ahead. |
| `reset_clock(species, saved, now)` | Renames the pet's latest moment as `now`, with no time passing. Use it when your clock has been corrected or restarted. |
| `diary_text(entries)` | Tells a diary in English, by the pet's age. |

For a display of your own, `screen.rows` is 24 rows of 32 pixels, with the leftmost in the highest bit. The icons along the top mean hungry, ill, calling and asleep. `stet run demo/main.stet` is a longer example, which raises a pet, abandons it and nurses it back.

## How a pet lives
- **Appetite.** Hunger rises, more slowly in sleep. A meal takes some off, and becomes a mess a few hours later.
- **Sleep.** The pet sleeps when it's exhausted and wakes when it's rested. Games and illness tire it, and it rests badly when it's starving.
- **Health.** Messes and starvation breed germs until it falls ill. Then only medicine helps.
- **Growth.** It goes from egg to baby, child and adult, more slowly while it's starving or ill. The games and mistakes of its youth choose its adult form. Neglect doesn't kill it, and it only departs at the end of its species' lifespan.
- **Care.** The acts are `feed`, `play`, `clean`, `medicine`, `tuck_in` and `wake`, and `keypet.everyday_care` lists them. The pet may refuse one, and the diary says why.
- **Mistakes.** While it's awake and hungry, ill or dirty, it calls. Each time its patience runs out, it has called in vain, and that's a care mistake. If you meet its last need before it has called for more than another hour, a young pet forgives that mistake.

## Raising a pufflet
A pufflet grows up in about a week, or in over three if it's neglected. Follow one of these recipes every day until then. Set any bedtime as you lay the egg, and offer the acts in this order, though it will refuse some. Each visit can be up to 15 minutes early or late. With no bedtime, only the pet's age matters, so for an egg that's laid at another time, move the visits by as much.

| Form | Egg laid at | Bedtime | Visits | Acts at each visit |
|-|-|-|-|-|
| Starpuff | 0:00 | none | 1:00, 6:00, 12:00 | wake, clean, feed, play |
| Starpuff | any time | 22:00 for 9 hours | 8:00, 13:00, 19:00 | clean, feed, play |
| Starpuff | 12:00 | 22:00 for 9 hours | 7:30, 16:00, 21:00 | clean, feed, play |
| Dozer | 0:00 | none | 1:00, 6:00, 12:00 | wake, clean, feed |
| Scamp | 0:00 | none | 1:00, 12:00 | wake, clean, feed, play |
| Grumble | any time | none | none | none |

## Acts and times
**Pass acts oldest first, once each, and before any look at a later time.** A look is a visit with no acts. If you don't, `visit` still succeeds, but care can be lost.
- An act that's dated before the latest time that the pet has seen is given at that latest time, and the pet has gone without it until then. Ten days of a Starpuff's care, listed newest first, leave an ill child with 31 mistakes.
- Each late act gets a `clock_behind(seconds)` entry in the diary, just before any of its own. A `now` that's behind the pet adds one at the end, and the pet waits for the clock.
- An act that's passed twice is given twice, so one game can count as two. Nothing marks the repeat if it's dated in the pet's latest second.

**Time that has passed can't be taken back.** `visit` believes every time that it's given, even an act's that is later than `now`. So a time in milliseconds or a clock that's 20 years fast can end a pet for good. To prevent that, give `visit_within` the longest absence that you believe.

```stet
import toys/keypet { Time, TooFarAhead }
import toys/keypet/stock { pufflet }

const limit = 400 * 86_400

fn look(saved: [u8], now: Time, ask_owner: fn(Text) -> Bool) -> keypet.Visit {
  keypet.visit_within(pufflet, saved, [], now, limit) catch TooFarAhead { seconds } {
    if ask_owner("Have you really been away for {seconds / 86_400} days?") {
      // Believe the clock. The pet lives through all of that time.
      keypet.visit(pufflet, saved, [], now)
    } else {
      // Reset it. No time passes, and the pet goes on from `now`.
      keypet.visit(pufflet, keypet.reset_clock(pufflet, saved, now), [], now)
    }
  }
}
```

- The whole visit is refused if `now` or any act is more than the limit past the latest time in the save. `TooFarAhead` says how far past it the furthest time was, and the bytes that you have are still the pet.
- If an act was misdated, correct it or drop it, since resetting the clock doesn't mend it. If you reset to a clock that's fast, reset again when that's put right.
- A wrong time within the limit is still believed. With the limit above, a clock that's a year fast gives the pet a year of neglect.
- A negative time or limit panics at the call.

## Setting a bedtime
Left alone, a pufflet's day is 27 hours, so it drifts around its owner's. With a bedtime, it sleeps from nightfall until morning, every 24 hours. At night it never calls, though you can wake it and care for it.

`Bedtime(nightfall, length)` takes the time of any one nightfall, past or future, and a length in seconds. The package knows nothing of time zones, so subtract the owner's offset from UTC:

```stet
import system
import toys/keypet { Act, Bedtime }
import toys/keypet/stock { pufflet }
import zone

fn launch(saved: [u8]) -> keypet.Visit {
  moment = Clock.now()
  now = max(moment.seconds(), 0)

  // Night falls at 22:00 local time, and lasts 9 hours.
  offset = zone.local(system.time_zone()).offset_at(moment).seconds
  bedtime = Bedtime(22 * 3600 - offset, 9 * 3600)
  keypet.visit(pufflet, saved, [Act { at: now, care: :set_bedtime(bedtime) }], now)
}
```

- Set it at every launch, since the offset can change, and `reset_clock` keeps the next nightfall as far off as it was. Setting the same bedtime changes nothing, and gets no entry. `:remove_bedtime` removes it.
- A night is from 1 to 12 hours long. Any other length panics, so test an owner's input with `keypet.NightLength.of(seconds)`.
- The status has `is_night`, and `status.bedtime` counts down to the next nightfall or morning.
- A bedtime that's moved twice a day can hide neglect. A pet that's kept in endless night can grow up starving and ill, with no mistakes.

## Making and updating a species
To make your own species, copy the pufflet's table from stock.stet. species.stet explains the numbers. **A threshold of 0 is reached every second.** To switch a meter off, give it a rate of 0 and a threshold above 0.

A saved pet loads under any table with the same `id`, and a visit uses its table for all the time since the last one. So a look just before an update can decide a pet's form, or whether it departs.
- **Keep a table's units, or a child may grow up at once.** A new table judges the present meters by its own numbers. It may also start or end hunger with no entry and no meal, or find that patience has run out.
- **An adult keeps its form by name,** and is drawn as the new table draws it. If you rename or drop the form, it takes the one that its upbringing earns there, and keeps that. A save only holds a tag of the name, so an update can confuse about one pair of names in 16 million.
- **A departure is final.** A longer lifespan brings no pet back, and a pet that's already as old as a shorter one departs at the start of its next visit.

## Old saves
Saves from all earlier versions load, with nothing to forgive, and with no bedtime if they have 40 bytes. Every call returns format 4, which older versions can't read. A save in format 1 takes its form and whether it has departed from the table of its next visit, and gets no entry if it's already as old as that lifespan. pet.stet has the layout of the bytes.

## Speed
A visit doesn't tick through each second, but jumps to the next moment when something happens. bench/main.stet timed these whole visits to a pufflet.

| Visit | Time |
|-|-|
| One second | 0.09 µs |
| A year alone | 2.4 µs |
| A year alone, with a bedtime | 62 µs |
| A year with 4,380 acts | 130 µs |

Each event takes 25 bytes and about 20 ns, so a table in which something happens every second can take over a gigabyte for a year. To bound the memory, cross such an absence in several visits.

## What's proved
These hold for every table, pet, list of acts and time. A rule that compares two moments assumes one table, unless it says otherwise. The exact claims are in laws/, and on the calls in keypet.stet, pet.stet, forms.stet and species.stet.
- **Catching up.** A visit accepts every save that can be read, and leaves exactly the bytes and diary entries that ticking through each second would, after any departure that a new lifespan brings. The status is true of that pet, and the screen is drawn from it. Ticking is the package's own step of one second, so the proofs would share a mistake in that step.
- **The diary** is in order. From it and the pet as it was, you can tell the pet's stage, messes, mistakes and games, and whether it's asleep, ill or gone. If it has become hungry or starving, the diary says so.
- **Care.** Each act is accepted or refused as care_rules.stet says, and has just the effect that's given there. A refused act changes nothing.
- **The adult form** is the first in the table that the pet's mistakes and games earn, or else the default, and it's for life. Pets that get the same care and nights at the same ages turn out the same, whatever the date. A look between two acts doesn't change how a pet ends up.
- **The clock.** Whatever it says, hunger only falls if the pet accepted a meal, and an illness only ends if it accepted medicine. In a save in format 4, `reset_clock` changes nothing but the clock.
- **Limits.** `visit_within` never moves the pet by more than the limit. It refuses a save that can be read just when a time is further ahead than that, and otherwise answers as `visit` does.
- **Bedtime.** A living pet's nights keep to the clock until you change the bedtime or reset the clock, and no second of them counts toward a mistake. A hatched pet that's left alone by day sleeps from nightfall until morning. A change of bedtime affects only the nights and whether the pet is asleep, and the diary has an accepted setting or removal for just the acts that change its nights.
- **Forgiving.** The count of mistakes falls by one for each `forgave` entry, and in no other way, and each needs a call in vain of its own. The first act after such a call brings forgiveness just when it meets the last need within that hour of calling, and the pet isn't an adult and has under 255 mistakes.
- **Updates.** A form that a visit has shown is shown again under any table that has its name, and no other with the same tag. A departure that a visit has shown is final under any table. One that has happened since the last visit is told exactly once, unless the save is in format 1.
- **Saving.** A saved pet comes back exactly as it was, and an old save that loads keeps every number. A save with any one byte changed is refused.
- **No call panics** on values that its types allow, short of running out of memory, and a visit always ends.

## What's only tested
- The step of one second is compared with a separate model, on random species and over a pufflet's whole year. That covers how fast each meter moves, and how the hour to forgive runs on through naps, several acts and new tables.
- The screen's pixels and the diary's wording are compared with plain versions.
- Sample saves in all four formats check where each number sits in the bytes, and that old saves load. Those in formats 1 and 2 check `reset_clock`.
- A few hundred names are checked to get different tags.
- The recipes and the first example are read from this page and run.
- A million visits are compared with a digest of their known answers, and nine different years are held to a limit on counted work. No limit on time is proved.

Damage to more than one byte is left to a CRC-32, which is checked on every load and misses about one accident in four billion. It doesn't stop an owner from editing a pet.
