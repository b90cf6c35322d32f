# Notes

## Rules that must always hold
1. Jumping over any stretch of time leaves exactly the same bytes and diary as ticking through it.
2. The adult form depends only on the care that my pet received and the table that it grew up under, and not on the date or on how often I looked. A bedtime counts as care, by the ages at which its nights fall.
3. Setting the clock back never undoes hunger or illness, and nor does setting, moving or removing a bedtime. Only food and medicine do.
4. A saved pet comes back exactly as it was, and damaged bytes are refused.
5. The diary tells everything that happened, at the second that it happened. That includes every act that changes my pet's bedtime.
6. Catching up on a year takes milliseconds at most, for a table whose events come minutes or hours apart.
7. No update changes my adult's form, so long as the table still has that form.
8. A pet departs once, its diary says so, and it never comes back. The one exception is an egg whose lifespan is 0, which has departed when it's laid, with no entry.
9. No second of my night ever counts toward a care mistake.
10. The count of mistakes falls only where the diary says that I'm forgiven, and then by exactly one.
11. A visit with a limit never takes my pet further than that limit. The limit either refuses the visit or changes nothing in its answer.

Rules 3 and 5 don't cover the moment at which a new table judges the present meters by its own numbers.

## Other rules
- A second goes by the pet's condition when it began. An act comes after whatever else happens in its second.
- An egg only grows, and refuses every act but setting or removing a bedtime.
- A species whose `hungry_at` or `starving_at` is 0 gets hungry or starves in the second that it hatches, and no meal ends that.
- There's room for three messes, and a fourth is neither made nor told. A meal that's eaten during digestion adds no second mess.
- Mistakes and games are counted up to 255.
- A pet's patience pauses while it sleeps, and is only restored when all of its needs are met. Neither morning nor a change of bedtime restores it.
- Only an act brings forgiveness, though the pet may be asleep or it may be night, as when I clean up its last mess then. If a new table ends the need instead, the rest of the hour is kept for the pet's next need.
- An awake pet that's exhausted in the very second of morning starts a nap.
- A backdated bedtime takes effect in the pet's present, and its nights still fall at the clock time that it gives.
- In a diary's text, five or more naps, wakings and calls in a row are summed up in one line. It counts the wakings only if there's nothing else to count. Any other entry ends the run, even a `clock_behind` that gets no line.
- A pet that has departed refuses every act, and its status stands still. But if it's an adult, it too takes another form when the table has none of its name.
- If several forms have an adult's name, it's drawn as the first of them that it has earned, or else the first.
