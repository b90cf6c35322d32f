# Notes

## Rules that must always hold
1. Jumping over any stretch of time leaves exactly the same bytes and diary as ticking through it.
2. The adult form depends only on the care that my pet received and the table that it grew up under, and not on the date or on how often I looked. A bedtime counts as care, by the ages at which its nights fall.
3. Setting the clock back never undoes hunger or illness, and nor does setting, moving or removing a bedtime. Only food and medicine do.
4. A saved pet comes back exactly as it was, and damaged bytes are refused.
5. The diary tells everything that happened, at the second that it happened. That includes every act that changes my pet's bedtime.
6. Catching up on a year takes milliseconds at most, for a table whose events come minutes or hours apart.
7. No update changes my adult's form, so long as the table still has that form.
8. A pet departs once, its diary says so, and it never comes back. The one exception is an egg whose lifespan is 0, which has departed when it's laid, with no entry.
9. No second of my night ever counts toward a care mistake.
10. The count of mistakes falls only where the diary says that I'm forgiven, and then by exactly one.
11. A visit with a limit never takes my pet further than that limit. The limit either refuses the visit or changes nothing in its answer.

Rules 3 and 5 don't cover the moment at which a new table judges the present meters by its own numbers.

## Other rules
- A second goes by the pet's condition when it began. An act comes after whatever else happens in its second.
- An egg only grows. It has no needs, and refuses every act but setting or removing a bedtime.
- A species whose `hungry_at` or `starving_at` is 0 gets hungry or starves in the second that it hatches, and no meal ends that.
- There's room for three messes, and a fourth is neither made nor told. A meal that's eaten during digestion adds no second mess.
- Mistakes and games are counted up to 255, and only until the pet is an adult.
- A pet's patience pauses while it sleeps and at night, and is only restored when all of its needs are met. If a new table finds at night that it has run out, the call waits for the first second of day.
- Only the latest call in vain is forgiven, once, and only for an accepted act, even in sleep or at night. The `forgave` entry comes right after the act's. The hour is the same for every species, pauses whenever patience does, and survives a new table or `reset_clock`. If a new table ends the need, the rest of the hour is kept for the next one.
- A night includes its nightfall, and ends just before morning. A pet that hatches at night falls asleep. Morning wakes a sleeper however tired it is, but an awake pet that's exhausted in that very second starts a nap.
- A pet that's woken at night stays up until it's exhausted, night falls again or I tuck it in, which it accepts at night even if it isn't drowsy.
- A change of bedtime that turns day into night is a nightfall, and one that turns night into day is a morning. The diary tells of any falling asleep or waking right after the act.
- A bedtime is the same if its nights fall at the same times and are as long. Removing one when there's none gets no entry either.
- A backdated bedtime takes effect in the pet's present, and its nights still fall at the clock time that it gives.
- A pet that has departed refuses every act, and always says so. Its status stands still, night and countdown included, but an adult still takes another form if the table has none of its name.
- A departure that a shorter lifespan brings opens the diary, at the pet's own age and latest time.
- If several forms have an adult's name, it's drawn as the first of them that it has earned, or else the first.
- A limit applies to a pet that has departed too. Unreadable bytes fail with `Unreadable`, whatever the times.
- `reset_clock` has no limit, and settles no form or departure.
- In a diary's text, five or more naps, wakings and calls in a row are summed up in one line, which counts the wakings only if there's nothing else to count. A `clock_behind` gets no line if the previous one has the same age, but like any other entry, it ends such a run.
