# Notes

## Rules that must always hold

1. Beyond its settings, a ranker knows only upload days, impressions, clicks and the turns that it
   gave, and never appeal or tastes. The site's position bias is one of its settings.
2. No list repeats a video, or includes one that isn't uploaded yet.
3. No video has more clicks than impressions.
4. Reserved slots go to eligible newcomers whenever there are enough for that list.
5. Only an eligible newcomer takes a turn. So no video gets more turns than its budget, even within
   one day, and one that's dropped as weak in the morning gets none that day.
6. The comparison is fair: every ranker gets the same worlds.
7. The same options give the same report, and they can all be read from it.
8. No video that's online is left out of a ranking for its place in the catalog, which only breaks
   ties.
9. A pin never changes the launch day. With `--pin-days 0`, it changes no figure in the other
   sections.
10. If a pin had no room, the report says so.
11. The advice never tells a row apart from the winner or the highest if it ties with that one. Two
    rows that only tie with each other are each judged against the winner, and may be judged
    differently.

## Other rules that a user would notice

### Lists and clicks

- Lists aren't personal: a ranker doesn't know who is asking.
- Videos don't wear out. Appeal doesn't fade, and a viewer may click the same video on another day.
- The launch catalog is uploaded on day 0, so its videos start as newcomers too. The launch's clicks
  count in every figure about all clicks, but that day doesn't count in satisfaction.
- A click rate starts from one click in ten looks, and counts the launch's looks like any others. So
  does the bar for weak newcomers, but the looks and clicks that are held against it start from none.
- Each list's newcomers are drawn from those eligible for that list, in upload order. One that had
  also earned an ordinary slot moves to the reserved one.
- A click moves the viewer's taste at once, so it counts for the rest of that list. Satisfaction uses
  the taste as it is at each slot, so drift toward what's shown raises it.

### Pins

- A pinned video stays ineligible even in a list that has no room for it. When the pin ends, it's
  eligible for whatever newcomer days it has left.
- A pin only moves the bar for weak newcomers through its impressions and clicks: the bar comes from
  the best click rates, and not from the list with the pin in it.
- The pinned video's Lists and Clicks cover the whole final quarter, including any days when it was
  still pinned or not yet uploaded.

### Figures

- The final quarter is the last quarter of `--days`, rounded up.
- A trial is only measured for uploads after the launch whose time as a newcomer has ended.
- A world that doesn't define a figure, such as a share of no clicks, is left out of that mean. If
  none does, the report says "n/a".
- Luck wins a world if the lucky videos have more of the final quarter's clicks than the unlucky ones.
  One click decides, so a row can show wins for luck beside a lucky share of 0%. A world with lucky
  videos but no clicks in that quarter counts as one that luck didn't win.

### Advice

- The slot counts that are tried are each tenth of the list, and `--slots`. The budgets are rounded
  down and have no repeats, and may go above a billion. In a sentence, the last is "no limit".
- The advice goes by satisfaction over all days. A slot count or a budget is clearly worse if it
  doesn't tie with the winner and, compared world by world, it's behind by more than t standard
  errors. That t is the two-sided 95% point of Student's t, with one degree of freedom fewer than
  there are worlds.
- Ties don't chain. A row that ties with the winner, but not with the highest, can't win.
- A row that had no room for the pin is on neither side of "higher satisfaction still", even if it's
  the `--slots` row.

### Options and the heading

- `--list-size` can't be above `--catalog`, nor `--slots` above `--list-size`. Counts stop at a
  billion, only to keep the arithmetic in range. `--pin` isn't a count, so it can go higher.
- The heading has a line for each of `--budget`, `--drop-weak` and `--pin` that's given. A pin's days
  have commas there, but the day in the message that refuses a pin has none, so that it can be typed
  in.
- The heading gives the position bias and the drift in the fewest digits that read back as the same
  value, so a very small or large one has an exponent, as in `1e-7`.
