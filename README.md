# keypet
A keychain pet that catches up on the time that its app wasn't running. The pet is 48 bytes. Pass them in with a species table, the acts of care and the time, and you get back new bytes, a 32 by 24 screen and a diary. It works out when the next meter will reach a threshold and jumps there, so a year takes under 3 microseconds, or about 60 with a bedtime, and it lands exactly where ticking through every second would.

## Using it
Add the package with `stet add PATH/TO/keypet toys/keypet`.

```stet
import toys/keypet { Act }
import toys/keypet/stock { pufflet }

fn main() {
  start = 1_800_000_000  // Times are in seconds, such as max(Clock.now().seconds(), 0).
  saved = keypet.lay_egg(pufflet, start)

  lunch = Act { at: start + 6 * 3600, care: :feed }
  visit = keypet.visit(pufflet, saved, [lunch], start + 365 * 86_400)

  Console.print(visit.screen.text())
  Console.print(keypet.diary_text(visit.diary))
  // Keep visit.pet, and pass it to the next visit.
}
```

```text
   ▄▀    ▄▄▄▄▄          ▄▄▄▄▄▄
▄██▄██▄ █▀▀█▀▀█            ▄▀
███████ ▀█████▀          ▄▀
 ▀▀ ▀▀   ▀ ▀ ▀          ▀▀▀▀▀▀


          ▄▀▄▄▀▄▄▀▄▄▀▄
        ▄▀            ▀▄
        ▄▀  ▄▄    ▄▄  ▀▄
        ▄▀    ▄▄▄▄    ▀▄
        ▄▀   ▀    ▀   ▀▄   ▄█▄
         ▀▀▄▀▀▄▀▀▄▀▀▄▀▀  ▄██▄██▄
   0d 00h05  I hatched!
   0d 05h05  My tummy is rumbling.
   0d 06h00  You fed me. Yum!
   0d 10h00  I made a mess. Sorry.
   …
  24d 04h05  I'm all grown up!
  24d 06h50  From then until 364d 18h50, I slept 341 times and called for you 1,023 times.
```

| Call | What it does |
|-|-|
| `lay_egg(species, now)` | Returns the bytes of a new pet. |
| `visit(species, saved, acts, now)` | Gives the acts in the order that they're listed, which should be oldest first, and catches up to `now`. Returns the `pet`, its `status`, its `screen` and its `diary`. It fails if the bytes are damaged or belong to another species. |
| `visit_within(species, saved, acts, now, limit)` | The same, but it also fails if any time is more than `limit` seconds ahead of the pet. |
| `reset_clock(species, saved, now)` | Renames the pet's latest moment as `now`, with no time passing. Use it when the app's clock has been corrected or restarted. |
| `diary_text(entries)` | Tells a diary in English, by the pet's age. The entries themselves have the clock's time too. A `clock_behind` entry gets no line if the previous entry of that kind has the same age, to the second. |

**Pass acts oldest first, once each, and before any look at a later time.** A look is a visit with no acts, and any other visit moves the pet on in the same way. A pet can't tell a late act from a clock that went back, so `visit` still succeeds if you don't, but care can be lost.
- **An act that's dated before the latest time that the pet has seen comes too late.** It's given at that latest time, when the pet may refuse it, and the pet has gone without it until then. Ten days of a Starpuff's care, listed newest first, leave an ill child with 31 mistakes and no games.
- **An act that's passed twice is given twice,** so one game can count as two.
- **To see that an act came too late,** look for `clock_behind(seconds)` in `visit.diary`. Each late act has one, which says how late it was, just before any entry of its own. A `now` that's behind the pet adds one more, at the very end. Nothing marks a repeated act that's dated in the pet's latest second.

For a display of your own, `screen.rows` is 24 words with the leftmost pixel in the highest bit. The icons along the top mean hungry, ill, calling and asleep.

demo/main.stet raises a pet, abandons it and nurses it back. Build it with `stet build demo/main.stet -o tmp/demo`, and run `tmp/demo`.

## Refusing a wrong time
`visit` believes every time that it's given. So a time in milliseconds, a clock that's 20 years fast or one misdated act can end a pet for good. Only your app knows which absences it believes, so give the longest to `visit_within`, in seconds from 0 up.

```stet
import toys/keypet { Time, TooFarAhead }
import toys/keypet/stock { pufflet }

const limit = 400 * 86_400

fn look(saved: [u8], now: Time, ask_owner: fn(Text) -> Bool) -> keypet.Visit {
  keypet.visit_within(pufflet, saved, [], now, limit) catch TooFarAhead { seconds } {
    if ask_owner("Have you really been away for {seconds / 86_400} days?") {
      // Believe the clock. The pet lives through all of that time.
      keypet.visit(pufflet, saved, [], now)
    } else {
      // Reset it. No time passes, and the pet goes on from `now`.
      keypet.visit(pufflet, keypet.reset_clock(pufflet, saved, now), [], now)
    }
  }
}
```

- **The whole visit is refused** if `now`, or any act's time, is more than the limit past the latest time in the save, even for a pet that has departed. Exactly the limit is accepted. No act is given, and the bytes that you have are still the pet.
- **`TooFarAhead`** has the `seconds` by which the furthest time was past that latest time. Unreadable bytes fail with `Unreadable` instead, whatever the times. Any other visit gives just what `visit` does.
- **If an act was misdated,** correct it or drop it before you go on. Resetting the clock doesn't mend it.
- **If you reset to a clock that's fast,** reset again when that's put right, or the pet will wait for it.
- **A wrong time within the limit still can't be taken back.** With the limit above, a clock that's a year fast gives the pet a year of neglect.

## Setting a bedtime
Left alone, a pufflet's day is 27 hours, so it drifts around its owner's. A bedtime makes it sleep when they do. `Bedtime(nightfall, length)` takes the clock's time of any one nightfall, past or future, and a length in seconds. Nights repeat every 24 hours.

The package knows nothing of time zones. For a clock that counts from 1970, subtract the owner's offset from UTC:

```stet
import system
import toys/keypet { Act, Bedtime }
import toys/keypet/stock { pufflet }
import zone

fn launch(saved: [u8]) -> keypet.Visit {
  moment = Clock.now()
  now = max(moment.seconds(), 0)

  // Night falls at 22:00 local time, and lasts 9 hours.
  offset = zone.local(system.time_zone()).offset_at(moment).seconds
  bedtime = Bedtime(22 * 3600 - offset, 9 * 3600)
  keypet.visit(pufflet, saved, [Act { at: now, care: :set_bedtime(bedtime) }], now)
}
```

**Set it again when the offset changes,** as it does with daylight saving or travel. Set it again after `reset_clock` too, which keeps the next nightfall or morning as far off as it was. Setting the same bedtime leaves the pet as it is, and gets no entry, so it's simplest to do it at every launch. `:remove_bedtime` removes it, and a new egg has none.
- **The length** is from 1 to 12 hours. An app that passes another panics at the call, so test an owner's input with `keypet.NightLength.of(seconds)`.
- **Any living pet accepts both acts,** even an egg or a sleeper. One that turns day into night is a nightfall, and one that turns night into day is a morning. The diary tells of any falling asleep or waking right after the act.
- **The diary tells only of a change.** A bedtime is the same if its nights fall at the same times and are as long, whichever nightfall it names. Removing a bedtime when there's none gets no entry either. A pet that has departed refuses both acts, and always says so.
- **At nightfall** a hatched pet falls asleep, and so does one that hatches at night. It doesn't wake by itself until morning, and then it does, however tired it is. A night includes nightfall, and ends just before morning.
- **At night** it never calls, and its patience pauses. You can wake it and care for it. It stays up until it's exhausted, night falls again or you tuck it in, which it accepts at night even if it isn't drowsy.
- **The status** has `is_night`. If there's a bedtime, `status.bedtime` has its `length`, and the `seconds_to_change` until the next nightfall or morning. These stand still once the pet has departed.

`:set_bedtime` holds a value, so there's no longer a `Care.all`, `Care.from_name` or `care.name`. `keypet.everyday_care` lists the six acts that `Care.all` did.

## How a pet lives
- **Appetite.** Hunger rises, more slowly in sleep. A meal takes some off, and becomes a mess a few hours later.
- **Sleep.** The pet sleeps when it's exhausted and wakes when it's rested. Games and illness tire it, and it rests badly when it's starving. The time of day plays no part, unless it has a bedtime.
- **Health.** Messes and starvation breed germs until it falls ill. Then only medicine helps.
- **Growth.** It goes from egg to baby, child and adult, more slowly while it's starving or ill. Neglect doesn't kill it. It only departs at the end of its species' lifespan.
- **Care.** The acts are `feed`, `play`, `clean`, `medicine`, `tuck_in` and `wake`, and the two for a bedtime. The pet may refuse one, and the diary says why. While it's awake by day and hungry, ill or dirty, it calls, and each time its patience runs out is a care mistake. The mistakes and games of its youth choose its adult form.
- **Forgiving.** If an accepted act meets the pet's last need before it has called for more than an hour after a call in vain, it takes that mistake off the count. Its diary gets a `forgave` entry right after the act's, so an app that matches on every `Event` needs an arm for that. The hour is the same for every species, pauses in sleep and at night, and starts anew at each call in vain. Only the latest call can be forgiven, and only once. A pet whose count is 255 doesn't forgive, and nor does an adult, even for a call that it made as a child, since its form has been chosen.
- **The clock.** A time that's earlier than one that the pet has seen counts as that later time. The pet waits for the clock, and a backdated act happens in its present. An act that's dated after `now` takes the pet forward to that time, for good, unless a limit refuses the visit. A `Time` or a `Limit` can't be negative, and an app that passes a negative one panics at the call.

## Raising a pufflet
A pufflet grows up in about a week, or in over three if it's neglected. Follow one of these recipes every day until then. Set any bedtime as you lay the egg, and offer the acts in this order, though it will refuse some. Each visit can be up to 15 minutes early or late. With no bedtime, only the pet's age matters, so for an egg that's laid at another time, move the visits by as much.

| Form | Egg laid at | Bedtime | Visits | Acts at each visit |
|-|-|-|-|-|
| Starpuff | 0:00 | none | 1:00, 6:00, 12:00 | wake, clean, feed, play |
| Starpuff | any time | 22:00 for 9 hours | 8:00, 13:00, 19:00 | clean, feed, play |
| Starpuff | 12:00 | 22:00 for 9 hours | 7:30, 16:00, 21:00 | clean, feed, play |
| Dozer | 0:00 | none | 1:00, 6:00, 12:00 | wake, clean, feed |
| Scamp | 0:00 | none | 1:00, 12:00 | wake, clean, feed, play |
| Grumble | any time | none | none | none |

To make your own species, copy its table from stock.stet. species.stet explains the numbers, and pet.stet has the layout of the bytes.

## Updating a table
A saved pet loads under any table with the same `id`, and a visit uses its table for all the time since the last one.
- **A form is kept by name.** It's settled when the pet grows up, by the table in use then. The adult keeps it under any table that has a form of that name, wherever it's listed and whatever it takes to earn, and is drawn as that table draws it. If the table has no such name, the adult takes the form that its upbringing earns there, and keeps that one. So renaming a form drops it.
- **A departure is final.** The pet stays departed under every table, at the age that it had. A living pet that's already as old as a new lifespan departs at the start of the visit, at its own age and latest time, and that entry opens the diary.
- **A bedtime is kept** under every table, and so is a chance to be forgiven. That chance survives `reset_clock` too.
- **An old save** loads with nothing to forgive, and with no bedtime if it has 40 bytes. Every call returns 48 bytes in format 4, which older versions can't read. A save in format 1 takes its form and whether it has departed from the table of its next visit. If it's already as old as that lifespan, it gets no entry. `reset_clock` settles nothing, and leaves that to the next visit.

There are two limits.
- **Two names can't always be told apart.** A save holds a 24-bit tag of the name (forms.stet), and about one pair of names in 16 million has the same tag, such as "Puff 18873" and "Puff 24030". After an update, an adult may be taken for the other of such a pair. A pet that only meets one table never is.
- **A new table judges the present meters by its own numbers.** It may start or end hunger with no entry and no meal, or find that patience has run out, even if the pet is now asleep or content. At night, that call waits for the first second of day.

## Speed
bench/load.stet is a toy app that makes a million visits to 10,000 pufflets, after absences of an hour to a year, and reads each status, screen and diary text. It takes about 0.7 s and 0.8 MB.

These are whole visits to a pufflet, from bytes to bytes, as timed by bench/main.stet.

| Visit | Time |
|-|-|
| One second | 0.09 µs |
| A year alone | 2.4 µs |
| A year with 4,380 acts | 130 µs |
| A year alone, with a bedtime | 62 µs |
| Its whole life of ten years | 21 µs |

A year takes milliseconds at most if a table's events come minutes or hours apart. Busier tables are accepted too, and their diaries stay whole. Each event takes 25 bytes and about 20 ns, so a table in which something happens every second may be no faster than ticking, and can take over a gigabyte for a year. To bound the memory, cross such an absence in several visits. A neglected pet's naps and calls come at fixed intervals, and take about 1 ns each (leap.stet). A pet with a bedtime stops at each event, nightfall and morning, for about 30 ns. The diary's text is copied from about 60 KB of constant tables.

## What's proved
These hold for every species table, pet, list of acts and time. "Ticking" means living through each second in turn, and "the diary" means its entries and not its text. The claims are in laws/, and on the calls in keypet.stet, pet.stet, forms.stet, species.stet and leap.stet.
- **Ticking.** A visit accepts every save that can be read, and leaves exactly the bytes that ticking would, with any adult form and departure recorded in them. Each field of the status is true of those bytes, and the screen is drawn from them.
- **The diary** has exactly the entries that ticking would write, each at its second. If a new lifespan is already over, the departure comes first. The entries are in order, even if the acts aren't. From the pet as it was and the diary alone, you can tell its stage, messes, mistakes and games, and whether it's asleep, ill or gone. If it has become hungry or starving, the diary says so. A look partway through an absence only splits the diary in two.
- **Care.** Each act is accepted or refused as care_rules.stet says, and has just the effect that's given there. A refused act changes nothing. No visit makes an egg hungry, starving, ill or dirty.
- **The adult form** is the first in the table that the pet's mistakes and games earn, or else the default. It's named and drawn as that form, even if another has the same name or tag. Fewer mistakes or more games never give one from further down. Once a status has shown a form, no visit or `reset_clock` changes it. Eggs that are laid on different dates, and get the same care and the same nights at the same ages, have the same status. Looking at the pet between two acts doesn't change the bytes or the status that it ends with.
- **The clock.** Whatever it says, hunger only falls if the diary has an accepted meal, and an illness only ends if it has accepted medicine. A visit at an earlier time with no acts changes no byte, except to bring an old save up to date, or to record a form or a departure under a new table. `reset_clock` changes only the clock. For a save in an older format, that last rule is only tested.
- **Limits.** `visit_within` never moves the pet's clock or its age by more than the limit. It refuses a save that can be read just when `now` or an act is further ahead than that, and says how far ahead the furthest was. Any other visit gets the answer that `visit` gives, and unreadable bytes get the same refusal.
- **Bedtime.** Once it's set, it's night for a living pet just when the latest time that it has seen is within one of its nights. That holds under any table, until the bedtime is changed or you call `reset_clock`. After nightfall and until morning, the pet makes no mistake, has no call in its diary, and uses up none of its patience or its hour to forgive. A hatched pet that's left alone by day is asleep from the next nightfall, and awake at its morning. Setting, moving or removing a bedtime changes nothing but the nights and whether the pet is asleep. The diary has an accepted setting or removal for each act that changes the pet's nights, in order, and for no other. If one visit does nothing but set a bedtime, and so does the next, a living pet tells of the second just when its nights fall at other times or have another length.
- **Forgiving.** The count of mistakes falls by one for each `forgave` entry, and in no other way. Each forgiving needs a call in vain of its own, and a visit takes off at most one of the mistakes that the pet came with. The first act after a call in vain brings forgiveness just when it meets the pet's last need, the pet has called for at most 3,600 seconds more, it isn't an adult and its count is under 255. For a later act, such as a second meal, the timing of the hour is only tested. An adult's count never changes.
- **Updates.** A form that a visit has shown is shown again under a new table that has its name, and no other name with the same tag. If no form has its tag, the adult takes the one that it earns. A pet that a visit has shown as departed stays so, at the same age, and refuses all care. A diary has one `departed` entry if the pet was alive at the last visit and isn't now, and otherwise none. A save in format 1 has no record of either, so the table of its next visit decides its form and whether it's alive, and it gets no entry for an earlier departure.
- **Saving.** A saved pet comes back exactly as it was. If a save in an older format loads, it keeps every number and has nothing to forgive, and one of 40 bytes has no bedtime. A save in any format with any one byte changed is refused as damaged, by `visit` and by `reset_clock`.
- **Leaping.** A visit only stops on its way at an act, or where the pet grows, gets hungry, starves, finishes digesting, has enough germs to be ill or departs. Unless it's starving, it also stops where it falls asleep or wakes. This doesn't cover an egg, a pet with a bedtime, or one that a new table has left past exhaustion or out of patience.
- **No call panics,** short of running out of memory, and a visit always ends. But an app panics as it makes a value that isn't allowed: a negative time or limit, a night that isn't 1 to 12 hours long, or a table that breaks the rules in species.stet, such as one with no patience.

The proofs have two gaps.
- **One second's effect on the meters is only tested.** Ticking is the package's own step in life.stet, so the proofs would share a mistake in it. That includes how fast each meter moves, and that patience and the hour to forgive pause in a daytime nap.
- **Rules that compare two moments assume one table,** unless they say otherwise. So a new table can start or end hunger with no meal and no entry. And if a table changes during an absence, a look before the change can decide the pet's form, or whether it departs.

## What's only tested
- One second's effect. Whole visits are compared with a separate model that ticks, on random species, and so is a full year of a pufflet, with and without a bedtime. That covers hatching at night, and how long a pet stays up if it's woken then.
- That a pet with no bedtime, which has never forgiven, lives as it did in earlier versions. test/load.sh compares 956,481 such visits with their digest.
- That the hour to forgive runs on rightly across a partial answer or a new table. The model covers that too.
- What the screen draws, and the diary's wording. They come from tables, and are compared with plain versions.
- Where each number sits in the bytes, and that saves from all three earlier versions load. `reset_clock` is tested on those in formats 1 and 2.
- That different names get different tags, on a few hundred of them. Which picture an adult gets after an update, if several forms have its name, is compared with the model.
- The pufflet's recipes, which the tests read from the table above. They try every mix of visits that are punctual, 15 minutes early and 15 minutes late, and search among others that are off by any number of seconds up to that.
- That a year is quick. test/work.sh limits the counted work of nine different years, from bytes to bytes. No limit on time is proved.

Damage to more than one byte is left to the CRC-32, which is checked on every load and misses about one accident in four billion. It doesn't stop an owner from editing a pet.
