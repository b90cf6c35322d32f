# Reviews

## 2027-01-07, at 913f08e
I found no bug in the code, and one wrong sentence in README.md.

### What I tried
All of it was from an app that adds the package, as a user would.
- 50,000 visits to 1,000 pets on random tables, against a new model that ticks. The visits were aimed at the last second of patience and of the hour to forgive, and at nightfall and morning, with backdated acts, resets and new tables. Every byte and diary entry matched, with 1,592 forgivings.
- 3,000 saves from each of the three earlier versions, built from the history. With and without `reset_clock`, they lived on as they did in those versions.
- Saves that were cut short, too long, doubled or blank, which were all refused.
- The largest time, the most negative nightfall, a life of 136 years with a bedtime (0.02 s), and a million acts in one visit (0.15 s).
- README.md's two examples, the second in four time zones, and its ways to raise a pufflet. Both ways with a bedtime make a Starpuff, whichever minute of the day the egg is laid.

### Bugs
1. **README.md promises a Scamp where the pet becomes a Grumble.** It says "Two visits a day make a Scamp, and so do three that never wake it."
   - Input: lay a pufflet at 0, and clean and feed it 1, 6 and 12 hours into each day. That's the Dozer's routine without the waking.
   - Right answer: a Scamp, by that sentence.
   - What it did: a Grumble, with 55 mistakes. It's a Scamp if those visits also play or give medicine. Two visits that wake, clean, feed and play also make a Grumble, if they're three hours apart or less.

### For the owner to decide
README.md or NOTES.md allows each of these, so they aren't bugs, but each could hurt a user. I saw them all.
1. **One wrong time can end a pet for good.** Lay a pufflet at 1,800,000,000, and visit it a minute later with the time in milliseconds. It departs, and `reset_clock` doesn't bring it back. A clock that's a year fast leaves it starving and ill, and a Grumble for life. Should a visit be able to refuse such a long absence?
2. **Growing up cancels a forgiving, which can cost the Starpuff.** This is the open question in NOTES.md, and the ticket makes no such exception. Take the ticket's case 6, but lay the egg at 15:40, and come at 17:00 instead of 16:00 on day 3. On day 7 it calls in vain at 15:30, grows up at 15:45, and doesn't forgive at 16:00. It's a Scamp with 2 mistakes. Forgiving would have left 1, which earns a Starpuff.
3. **An update can give a contented pet a mistake.** Leave a pufflet until it's 8 hours old. Then visit it a second later under a table with 2 hours of patience, and `hungry_at` three times as high. Its hunger ends with no meal and no entry, and yet it says "I called and called, but nobody came", and has a mistake.
4. **Across an update, a look can decide a form or a departure.** Leave a pufflet for 31 days, and then visit it under a table in which any upbringing earns a Scamp. It's a Scamp, but it's a Grumble if you looked on day 30 under the old table. In the same way, a longer lifespan saves a pet only if nobody saw it depart. A departed pet that was saved in format 1 comes back even then.
5. **Moving the bedtime hides total neglect.** Every 11 hours, set a night of 12 hours that falls at once, and never feed the pufflet. It grows up starving, as a Dozer with 0 mistakes.
6. **The diary blames a clock that never went back.** Two acts that are listed out of order give "Your clock went backward. I'm not fooled." When the clock really is behind, that line comes once for each act and once more, so README.md's `launch` tells it twice.
7. **A table for a pet that never tires can fill the memory.** With its tiring rates, `drowsy_at` and `exhausted_at` all 0, it falls asleep or wakes every second, and a year takes 750 MB.
8. **An update can swap an adult's form for one with the same tag.** A "Pü 1899" became a "Pü 11017", though the new table had both. It's one pair of names in 16 million.
