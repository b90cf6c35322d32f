# Notes

## Open questions
SPEC.md is a brief, so these were decided here.
- **Can neglect kill a pet?** No. Owners are expected to be away for months, so a neglected pet starves, falls ill and grows up scruffy, but it only departs at the end of its species' lifespan.
- **What does a pet do while the clock is behind?** It waits until the clock passes the latest time that it has seen, so no second is lived twice. An app whose clock is wrong for good has to reset the pet's clock.
- **Does a pet sleep by the time of day?** No, it sleeps when it's tired. Otherwise the hour at which its egg was laid would affect its adult form.

## Rules that must always hold
1. Jumping over any stretch of time leaves exactly the same bytes as ticking through it.
2. The adult form depends only on the care that my pet received, and not on the date or on how often I looked.
3. Setting the clock back never undoes hunger or illness. Only food and medicine do.
4. A saved pet comes back exactly as it was, and damaged bytes are refused.
5. The diary tells everything that happened, at the second that it happened.
6. Catching up on a year takes milliseconds at most.
