# Reviews

## 2027-01-07, of commit ad055ef

### What was tried

- The 23 given cases, which match, and 36 odd or extreme option values.
- 3,000 random small settings, each with no pin, a pin of 0 days and a drawn pin, mixed with budgets,
  `--drop-weak` and extremes of bias and drift. None panicked or printed an impossible figure, a pin
  of 0 days changed no other section, and Lists always fitted the days pinned and the days online.
- A separate model with its own random numbers, in 20,000 small worlds with a pinned upload, a budget
  and `--drop-weak`. Its means for the three rankers agree with the report's.
- Short runs with a million videos, a million viewers, 100,000 worlds or lists of 1,000, and a small
  one of 10,000 days. The slowest took 5 seconds. A full or closed output gives exit code 1.
- Worlds where every ranker must tie, and the gaps that NOTES.md names.

### Bugs

**1. Where all slot counts tie, the advice can pick a winner or rule one out.** This is minor: it was
only seen in control runs like these, and the tables are right.

    --catalog 10 --uploads 0 --position-bias 0 --drift 0 --days 30 --seed 7
    --catalog 10 --uploads 0 --position-bias 0 --drift 0 --days 7 --seed 6

- The right answer is "highest with 0 reserved slots", with none of 1 to 10 clearly worse. Every list
  has the same ten videos, every slot gets full attention and tastes never change, so satisfaction is
  exactly the same in every row. NOTES.md gives a tie to the fewest slots.
- The first run shows 8.2 ±0.7 in every row, and says "satisfaction was highest with 10 reserved
  slots". The second shows 8.5 ±0.6 in every row, and leaves 2 out of "Slot counts that weren't
  clearly worse". Of seeds 1 to 40, 7 get wrong advice at 30 days, and 10 do at 7 days.

### For the owner to decide

These follow NOTES.md, so they aren't counted as bugs. Each could mislead a reader of the report.

1. **Should a pin that can never happen be refused, or flagged?** The default report's best missed
   video is #274, from day 25, so it's the natural one to pin. `--pin 274` says "Video #274 is pinned
   first through day 14", and that popularity then has it in 0% of lists. That reads as "featuring it
   didn't help", but it was never pinned: only the heading differs from `--pin-days 0`.
2. **Should the report flag a row whose reserved slots left no room for the pin?**
   `--slots 10 --pin 7 --pin-days 120` gives 0% of lists for a video that's said to be pinned
   throughout. So does `--list-size 1` in place of `--slots 10`. The sweep also compares that unpinned
   row with pinned ones, which can reverse its advice: `--position-bias 4 --pin 7 --pin-days 120`
   recommends 10 reserved slots, by far the worst count with `--pin-days 0`.
3. **Should ties favor low video numbers, now that one video is reported on?** With few clicks at the
   launch, they decide the report that a pin is compared with. Under popularity,
   `--viewers 20 --pin-days 0` has `--pin 1` in 100% of lists and `--pin 200` in 0%, though appeal has
   nothing to do with the number. Pinned for 14 days, both get 100%, so pinning #1 seems to add no lists.
4. **Should the compiler also keep rankers from calling src/main.stet?** No line of package.stet
   covers it. In a scratch copy, a ranker read a video's appeal through a new public function there,
   and `stet check` passed. The committed code does no such thing.

## 2027-01-07, a second review, of commit cf99eb4

The code is the same as above, so that review's bug and questions still stand.

### What was tried

- 1,500 random small settings, with every impression logged in a scratch copy. A separate script
  checked the lists against the rules and the ticket, and worked out every table, missed video and
  choice of slots or budget again. All 112,069 figures matched. The advice differed once, as in the
  bug below. Of Thompson sampling's lists, it checked only repeats, upload days and the pin.
- The same settings in the release build, and in the scratch copy on one core. The reports are the same.
- 35 odd command lines, such as repeated options, `1,000`, `0,5`, `#7` and bytes that aren't UTF-8,
  and seeds that differ only in their sign or high bits. The advice's trial matches its table's.
- Runs of the full 120 days with lists of up to 1,000, which took 50 seconds, and README.md's year,
  which took 30. A high drift or a tiny budget costs little more. Refused memory gives exit code 102.
- The advice from 100 seeds, against that from 400 or 600 worlds, with and without a budget.
- A separate model of a ranker that knows every appeal. It leaves 12% undiscovered, as README.md says.

### Bugs

No new kind of bug was found, but the one above reaches further than was reported.

**1. Where all budgets tie, their advice can pick a winner too.** It's as minor as the bug with slot
counts, and was also only seen in control runs.

    --catalog 10 --uploads 0 --position-bias 0 --drift 0 --days 7 --budget 100 --seed 21

- The right answer is "highest with 10 turns". Every list has the same ten videos, at full attention
  and with fixed tastes, so every budget has the same satisfaction. NOTES.md gives a tie to the
  earliest row.
- The run shows 9.0 ±0.5 in every row, and says "satisfaction was highest with 1,000 turns". Seeds 1
  to 40 give 5 wrong winners.

### For the owner to decide

These follow NOTES.md too, so they aren't counted as bugs. The numbers go on from those above.

5. **Should the bar for "discovered" follow the list's size and the position bias?** It's always one
   click for four viewers, which a video low in a list may not reach however often it's shown. A
   ranker that knew every appeal would leave about 42% undiscovered with `--list-size 50`, and 44% with
   `--position-bias 2`. Thompson sampling gets 50% and 49% there, which looks far worse than its
   default 23%, but is closer to that ranker. With `--catalog 10 --uploads 0 --days 14`, every video
   is in every list, and 61% are "never discovered". README.md only gives the default's 12%.
6. **Should "clearly worse" allow for the winner being the best of eleven rows?** Its margin is right
   for two rows chosen beforehand, where README.md gives 1 wrong call in 40. With `--budget 100`, 600
   worlds (`--seed 999`) put 4 slots first, and can't tell 2 to 8 apart. But with 8 worlds, seeds 1 to
   100 call 4 slots clearly worse 9 times, and 8 slots 15 times. `--budget 100 --seed 4` recommends 10
   slots and rules out only 0 and 4. Without a budget, the best count was ruled out just once.
7. **Should a world with no lucky videos count as one where luck didn't win?** With `--catalog 10`,
   the launch's ten videos are both top tens, so there's no contest. Popularity shows those ten for
   good, never shows an upload, and misses 81% of the good videos. Yet its luck row says 0%, 0% and
   "0 of 8", which reads as "being shown first didn't matter", where "n/a" wouldn't.
