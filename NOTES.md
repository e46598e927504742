# Notes

## Rules that must always hold

1. Beyond its settings, a ranker knows only upload days, impressions, clicks and the turns that it
   gave, and never appeal or tastes. The site's position bias is one of its settings.
2. No list repeats a video.
3. No list includes a video that isn't uploaded yet.
4. No video has more clicks than impressions.
5. Reserved slots go to eligible newcomers whenever there are enough for that list.
6. The comparison is fair and repeatable: every ranker gets the same worlds, and the same options
   give the same report.
7. The options can all be read from a report, and running with them gives that report again.
8. No video that's online is left out of a ranking for its place in the catalog, which only breaks
   ties.
9. No video ever gets more turns than its budget, even within one day.
10. A newcomer that's dropped as weak in the morning gets no turn that day.
11. A pin never changes the launch day. With `--pin-days 0`, it changes no figure in the other
    sections.
12. If a pin had no room, the report says so.
13. The advice never tells a row apart from the winner or the highest if it ties with that one. Two
    rows that only tie with each other are each judged against the winner, and may be judged
    differently.

## Other rules that a user would notice

- An eligible newcomer is a video in its first `--newcomer-days` days, counting the day of its
  upload, that has turns left under `--budget`, isn't weak under `--drop-weak` and isn't pinned that
  day. An ineligible video can still earn an ordinary slot.
- A video takes a turn when it's drawn for a reserved slot in one list, even if it had also earned an
  ordinary slot there. No other impression is a turn. Turns add up over all days, and count from the
  very next list.
- A newcomer is weak for a day if, that morning, its clicks are fewer than E − √E, where E is its
  looks times the bar. The bar is the click rate of the last video in a full list of the best click
  rates. Like any click rate, it starts from one click in ten looks, but the newcomer's own looks and
  clicks don't. A newcomer that stops being weak comes back with the budget that it had left.
- Each list's newcomers are drawn from those eligible for that list, in upload order, so a budget
  that's never reached changes no figure.
- `--budget` and `--drop-weak` apply to every number of reserved slots, and not to popularity,
  Thompson sampling or the launch day. The heading has a line for each one that's given.
- A pin only moves the bar for weak newcomers through its impressions and clicks: the bar comes from
  the best click rates, and not from the list with the pin in it.
- The heading only gives a pin's first day for an upload on days 2 to `--pin-days`. Its days have
  commas, but the day in the message that refuses a pin has none, so that it can be typed in.
- A row that had no room for the pin can't win the advice on slots, isn't named as not clearly worse,
  and is on neither side of "higher satisfaction still", even if it's the `--slots` row.
- A pinned video stays ineligible even in a list that has no room for it. When the pin ends, it's
  eligible for whatever newcomer days it has left.
- The pinned video's Lists and Clicks cover the whole final quarter, including any days when it was
  still pinned or not yet uploaded.
- The slots that aren't reserved go to the best click rates, and not the most clicks.
- A video is good if, on the day of its upload, it had enough appeal to belong in a list. It's
  discovered once it has one click for every four viewers.
- Luck needs no margin to win a world. One click decides, so a row can show wins for luck beside a
  lucky share of 0%.
- A world with lucky videos but no clicks in the final quarter has no shares, and counts as a world
  that luck didn't win.
- Lists aren't personal: a ranker doesn't know who is asking.
- Videos don't wear out. Appeal doesn't fade, and a viewer may click the same video on another day.
- The launch catalog is uploaded on day 0, so its videos start as newcomers too. No ranker is in
  charge on that day, and its clicks count in every figure about all clicks, but not in satisfaction.
- A tie in a ranking goes to the earlier upload. Appeal has nothing to do with that order.
- A click rate counts an impression in slot n as 1/n^b of a look, where b is `--position-bias`, on
  the launch day too. It starts from one click in ten looks.
- A newcomer may also earn an ordinary slot. If it's drawn for a reserved one, it moves there for
  that list. Reserved slots that have no eligible newcomer go back to the ranking.
- A click moves the viewer's taste at once, so it counts for the rest of that list. Satisfaction uses
  the taste as it is at each slot, so drift toward what's shown raises it.
- The final quarter is the last quarter of `--days`, rounded up.
- A trial is only measured for uploads after the launch whose time as a newcomer has ended.
- A world that doesn't define a figure, such as a share of no clicks, is left out of that mean. If
  none does, the report says "n/a".
- The sweep tries each tenth of the list, and `--slots`. Its advice is the fewest slots whose
  satisfaction over all days ties with the highest. Another number is clearly worse if it doesn't tie
  with that winner and, compared world by world, it's behind by more than t standard errors. That t
  is the two-sided 95% point of Student's t, with one degree of freedom fewer than there are worlds,
  to within 0.005. Popularity and Thompson sampling are named after the advice if their satisfaction
  is above the highest, and doesn't tie with it.
- Ties don't chain. A row that ties with the winner, but not with the highest, can't win.
- With `--budget N`, the last section tries N÷10, N÷3, N, 3N and 10N, rounded down and without
  repeats, and then no limit, even where that goes above a billion. Each has `--slots` reserved
  slots, and all the other options as given. Filled is all turns divided by slots × viewers × days.
  The advice is the earliest row whose satisfaction over all days ties with the highest, and
  "clearly worse" means what it does for slots. In a sentence, the last row is "no limit".
- The heading gives the position bias and the drift in the fewest digits that read back as the same
  value, so a very small or large one has an exponent, as in `1e-7`.
- `--list-size` can't be above `--catalog`, nor `--slots` above `--list-size`. Counts stop at a
  billion, only to keep the arithmetic in range. `--pin` isn't a count, and goes up to the last video.
