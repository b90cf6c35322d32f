# Notes

## Open questions
SPEC.md is a brief, so these were decided here.
- **Can neglect kill a pet?** No. Owners are expected to be away for months, so a neglected pet starves, falls ill and grows up scruffy, but it only departs at the end of its species' lifespan.
- **What does a pet do while the clock is behind?** It waits until the clock passes the latest time that it has seen, so no second is lived twice. An app whose clock is wrong for good has to reset the pet's clock.
- **Does a pet sleep by the time of day?** No, it sleeps when it's tired. Otherwise the hour at which its egg was laid would affect its adult form.
- **Does rule 6 hold for every table?** It can't while rule 5 does. A pufflet with one second of patience writes 16 million entries in a year, in 400 MB. One that also naps every other second writes 47 million, in 0.8 s and 1.2 GB, so ten years in one visit could run an app out of memory. Such tables are accepted, and their diaries are kept whole. The alternatives are to refuse them, or to have one entry stand for a run of naps and calls.
- **Should a new table be able to change a pet's past?** Today it can, against rules 2, 3 and 5, since the saved meters are judged by whichever table is passed.
  - A new `hungry_at` or `starving_at` starts or ends hunger with no entry and no meal.
  - Less patience makes an earlier wait a care mistake at once, even if the pet is now asleep or content.

  The simplest alternative is to give each changed table a new `id`, and keep the old table for the old pets. Or the bytes could record the departure in their spare bit, and the form in an adult's unused growth meter, but older versions would refuse a departed pet as damaged.
- **Should an act be allowed after `now`?** It is, since the clock may have been set back after the act. But one act that's dated in milliseconds by mistake ends a pet's life. The alternative is to fail the visit.
- **Should a time before 1970 be accepted?** A `Time` starts at 0, so an app has to raise a negative reading to 0, or it panics. The alternative is a signed clock in the saved bytes.

## Rules that must always hold
1. Jumping over any stretch of time leaves exactly the same bytes as ticking through it.
2. The adult form depends only on the care that my pet received, and not on the date or on how often I looked.
3. Setting the clock back never undoes hunger or illness. Only food and medicine do.
4. A saved pet comes back exactly as it was, and damaged bytes are refused.
5. The diary tells everything that happened, at the second that it happened.
6. Catching up on a year takes milliseconds at most.
7. No update changes my adult's form, so long as the table still has that form.
8. A pet departs once, its diary says so, and it never comes back.

## Other rules
- A second goes by the pet's condition when it began. An act comes after whatever else happens in its second.
- Acts happen in the order that they're listed, even if their times are out of order or later than `now`.
- An egg only grows. It has no needs, and refuses all care, as does a pet that has departed.
- A species whose `hungry_at` or `starving_at` is 0 gets hungry or starves in the second that it hatches, and no meal ends that.
- The egg of a species whose lifespan is 0 has departed when it's laid, for good and with no entry.
- There's room for three messes, and a fourth is neither made nor told. A meal that's eaten during digestion adds no second mess.
- A refused act changes nothing.
- A pet's patience pauses while it sleeps, and is only restored when all of its needs are met.
- In a diary's text, five or more naps, wakings and calls in a row are summed up in one line. It counts the wakings only if there's nothing else to count.
- Mistakes and games are counted up to 255.
- Setting the clock forward is the same as time passing, and can't be taken back, even if the pet departs.
- A saved pet still loads after its species' numbers are changed, as long as the id is the same.
- A form is settled when the pet grows up, and is kept by name. If a table has no form of that name, the adult takes the one that it earns there, and keeps that, even if it has departed.
- If several forms have an adult's name, it's drawn as the first of them that it has earned, or else the first.
- A pet that has departed stays so under every table, at the age that it had.
- A living pet that's already as old as a new lifespan departs at the start of the visit, at its own age and latest time, and that entry opens the diary.
- A save in format 1 takes its form, and whether it has departed, from the table of its next visit, with no entry for an earlier departure. `reset_clock` leaves it in format 1.
