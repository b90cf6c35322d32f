# Reviews

## 2027-01-07, at 913f08e
I found no bug in the code, and one wrong sentence in README.md.

### What I tried
All of it was from an app that adds the package, as a user would.
- 50,000 visits to 1,000 pets on random tables, against a new model that ticks. The visits were aimed at the last second of patience and of the hour to forgive, and at nightfall and morning, with backdated acts, resets and new tables. Every byte and diary entry matched, with 1,592 forgivings.
- 3,000 saves from each of the three earlier versions, built from the history. With and without `reset_clock`, they lived on as they did in those versions.
- Saves that were cut short, too long, doubled or blank, which were all refused.
- The largest time, the most negative nightfall, a life of 136 years with a bedtime (0.02 s), and a million acts in one visit (0.15 s).
- README.md's two examples, the second in four time zones, and its ways to raise a pufflet. Both ways with a bedtime make a Starpuff, whichever minute of the day the egg is laid.

### Bugs
1. **README.md promises a Scamp where the pet becomes a Grumble.** It says "Two visits a day make a Scamp, and so do three that never wake it."
   - Input: lay a pufflet at 0, and clean and feed it 1, 6 and 12 hours into each day. That's the Dozer's routine without the waking.
   - Right answer: a Scamp, by that sentence.
   - What it did: a Grumble, with 55 mistakes. It's a Scamp if those visits also play or give medicine. Two visits that wake, clean, feed and play also make a Grumble, if they're three hours apart or less.

### For the owner to decide
README.md or NOTES.md allows each of these, so they aren't bugs, but each could hurt a user. I saw them all.
1. **One wrong time can end a pet for good.** Lay a pufflet at 1,800,000,000, and visit it a minute later with the time in milliseconds. It departs, and `reset_clock` doesn't bring it back. A clock that's a year fast leaves it starving and ill, and a Grumble for life. Should a visit be able to refuse such a long absence?
2. **Growing up cancels a forgiving, which can cost the Starpuff.** This is the open question in NOTES.md, and the ticket makes no such exception. Take the ticket's case 6, but lay the egg at 15:40, and come at 17:00 instead of 16:00 on day 3. On day 7 it calls in vain at 15:30, grows up at 15:45, and doesn't forgive at 16:00. It's a Scamp with 2 mistakes. Forgiving would have left 1, which earns a Starpuff.
3. **An update can give a contented pet a mistake.** Leave a pufflet until it's 8 hours old. Then visit it a second later under a table with 2 hours of patience, and `hungry_at` three times as high. Its hunger ends with no meal and no entry, and yet it says "I called and called, but nobody came", and has a mistake.
4. **Across an update, a look can decide a form or a departure.** Leave a pufflet for 31 days, and then visit it under a table in which any upbringing earns a Scamp. It's a Scamp, but it's a Grumble if you looked on day 30 under the old table. In the same way, a longer lifespan saves a pet only if nobody saw it depart. A departed pet that was saved in format 1 comes back even then.
5. **Moving the bedtime hides total neglect.** Every 11 hours, set a night of 12 hours that falls at once, and never feed the pufflet. It grows up starving, as a Dozer with 0 mistakes.
6. **The diary blames a clock that never went back.** Two acts that are listed out of order give "Your clock went backward. I'm not fooled." When the clock really is behind, that line comes once for each act and once more, so README.md's `launch` tells it twice.
7. **A table for a pet that never tires can fill the memory.** With its tiring rates, `drowsy_at` and `exhausted_at` all 0, it falls asleep or wakes every second, and a year takes 750 MB.
8. **An update can swap an adult's form for one with the same tag.** A "Pü 1899" became a "Pü 11017", though the new table had both. It's one pair of names in 16 million.

## 2027-01-07, at 15e6fb2
A second review of the same code, looking where the first didn't. I found no new bug. The first review's wrong sentence about a Scamp is still in README.md.

### What I tried
- The screen and the diary's text for 21,000 visits to 700 pets, on the pufflet and on random tables, against a new drawing and telling in Python. Every pixel, age and count matched, up to a run of 118,650, and I read each of the 45 sentences that came up.
- The same visits through a wrapper built for Python, JavaScript and WebAssembly, with clocks that cross 2^31 and 2^32. All three gave the same answers. A wrapper can't export `keypet.Unreadable` to Python, so it needs a failure of its own.
- README.md's ways to raise a pufflet, with each visit up to 15 minutes early or late, and the 8:00, 13:00 and 19:00 routine for a whole life. Only one way is fragile (3 below).
- Acts that are sent late, twice or in reverse, and updates that change a table's units or shorten a childhood.
- A species copied from stock.stet into an app, and drawings that are empty, too large, or have CR LF or other characters.
- `stet release`, the demo and both benchmarks. A year of events that are two minutes apart takes 6 ms, or 34 ms with a bedtime.

### For the owner to decide
None of these breaks a stated rule, but each could hurt a user. I saw them all. "Star's care" is waking, cleaning, feeding and playing at 1, 6 and 12 hours into each day, for a pufflet laid at 0. It makes a Starpuff.
1. **An update can end a childhood at once, and settle a worse form for good.** Give Star's care for 4 days. Then go on under a table with both growth rates at 1 and the three sizes divided by 4, in which a new egg with that care is still a Starpuff. The pet grows up in the next second, as a Dozer with 11 games. Likewise, after `awake_rate`, `meal` and the hunger thresholds are divided by 4, a starving pet takes 9 meals to fill and not 3. README.md warns that a new table judges the present meters, but its examples are only hunger and patience. Should it tell makers to keep their units?
2. **Care that's handed over late or newest first is lost, and `visit` succeeds.** Pass ten days of Star's care in reverse, and the pet is an ill child with 31 mistakes and no games. Or keep the order, but look at the pet with no acts at 13 hours each day, just before passing that day's acts: it's an ill child with 29 mistakes. An app that queues or syncs its acts could do either. The only warning is `clock_behind`. Acts that are sent twice also count twice, so 7 games became 14.
3. **README.md's visits at 1, 9 and 17 hours only just make a Starpuff.** The pet is often too tired to play, and gets 16 games of the 15 that it needs. Come five minutes later each time, as someone who counts from the hatching would, and it's a Dozer with 14. With each visit off by up to a minute, 29 pets in 1,000 were Dozers.
4. **A Starpuff's games can all be played in one second.** Play 15 times as it hatches, and then give Star's care with no games. It's a Starpuff, while a game on every day of its youth makes a Dozer.
