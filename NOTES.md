# Notes

## Open questions
- **Should the egg of a species whose lifespan is 0 say that it has departed?** Rule 8 asks for an entry, but a pet that only meets one table has to keep the diary that it had, which was empty. So it has departed when it's laid, for good and with no entry. The alternative is to lay it alive, so that its first visit tells of it.

## Rules that must always hold
1. Jumping over any stretch of time leaves exactly the same bytes as ticking through it.
2. The adult form depends only on the care that my pet received and the table that it grew up under, and not on the date or on how often I looked.
3. Setting the clock back never undoes hunger or illness. Only food and medicine do.
4. A saved pet comes back exactly as it was, and damaged bytes are refused.
5. The diary tells everything that happened, at the second that it happened.
6. Catching up on a year takes milliseconds at most, for a table whose events come minutes or hours apart.
7. No update changes my adult's form, so long as the table still has that form.
8. A pet departs once, its diary says so, and it never comes back.

Rules 3 and 5 don't cover the moment at which a new table judges the present meters by its own numbers.

## Other rules
- A second goes by the pet's condition when it began. An act comes after whatever else happens in its second.
- Acts happen in the order that they're listed, even if their times are out of order or later than `now`.
- An egg only grows. It has no needs, and refuses all care, as does a pet that has departed.
- A species whose `hungry_at` or `starving_at` is 0 gets hungry or starves in the second that it hatches, and no meal ends that.
- There's room for three messes, and a fourth is neither made nor told. A meal that's eaten during digestion adds no second mess.
- A refused act changes nothing.
- A pet's patience pauses while it sleeps, and is only restored when all of its needs are met.
- In a diary's text, five or more naps, wakings and calls in a row are summed up in one line. It counts the wakings only if there's nothing else to count.
- Mistakes and games are counted up to 255.
- Setting the clock forward is the same as time passing, and can't be taken back, even if the pet departs.
- An adult that has departed also takes another form if the table has none of its name.
- If several forms have an adult's name, it's drawn as the first of them that it has earned, or else the first.
