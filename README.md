# Recommendation feedback sandbox

Does whatever gets shown first stay on top? This command invents viewers with tastes and videos with
hidden appeal, and lets them and a ranker shape each other for months. It compares three rankers in
the same seeded worlds, and reports viewer satisfaction, concentration of attention, good videos
that were never discovered, whether luck beat quality, and how many slots newcomers need.

## Running it

    stet release -o out/feedback-sandbox

    out/feedback-sandbox                           # 8 worlds of 120 days, in about a second
    out/feedback-sandbox --worlds 30 --days 180    # longer, and with less noise
    out/feedback-sandbox --slots 1 --uploads 10    # less exploration, shared by more videos
    out/feedback-sandbox --drift 0 --seed 7        # other worlds, whose tastes never change
    out/feedback-sandbox --budget 100 --drop-weak  # end trials early, and compare budgets
    out/feedback-sandbox --pin 7 --pin-days 30     # feature a video, and see if it stays on top
    out/feedback-sandbox --help

Here is one of the default report's five sections:

    DOES EARLY LUCK OUTWEIGH QUALITY?
    Lucky videos were in the top 10 by clicks after the launch, but not by appeal.
    Unlucky ones were in the top 10 by appeal, but not by clicks. There are as many
    of each. These are their shares of the final quarter's clicks.

      Ranker              Lucky  Unlucky  Worlds where luck won
      Popularity         42% ±8    0% ±0                 8 of 8
      Thompson sampling   0% ±0   30% ±9                 0 of 8
      2 reserved slots    0% ±0   27% ±8                 0 of 8

A world with no lucky videos had no contest, so it's left out of all three columns, and the section
says so. If no world remains, as with `--catalog 10`, all three say "n/a".

The time grows with worlds × days × viewers × videos, since Thompson sampling draws for every video
on every visit, and with the list's size too. Eight worlds of a year, with 2,000 viewers and 2,800
videos, take about 45 seconds on four cores. The exit code is 2 for a bad option, 1 if the report
can't be written, and 102 if the system refuses more memory.

## Ending a newcomer's trial

By default, a newcomer is eligible for the reserved slots on all of its `--newcomer-days`, so its
trial grows with the audience. Two options end it sooner, alone or together. They apply to every
number of reserved slots, and not to popularity, Thompson sampling or the launch day. An ineligible
video can still earn an ordinary slot, and reserved slots with no eligible newcomer go back to the
ranking.

**`--budget N`** gives each video at most N turns, over all days. A video takes a turn when it's
drawn for a reserved slot in one list, even if it had also earned an ordinary slot there. After its
last turn, it's ineligible from the very next list. N is from 0 to a billion.

The report then ends with another section, which compares the budgets N÷10, N÷3, N, 3N and 10N and
no limit, each with `--slots` reserved slots and the other options as given. Its column Filled is all
turns divided by slots × viewers × days. Trial counts ordinary impressions too, so it can be above
the budget.

**`--drop-weak`** leaves out newcomers that are doing badly. Each morning, the bar is the click rate
of the last video in a full list of the best click rates, and E is a newcomer's looks so far times
the bar. If its clicks so far are fewer than E − √E, it's ineligible that day. An untried video is
never weak, and a weak one may come back on a later day, with whatever budget it had left.

## Pinning a video

**`--pin N`** shows video #N first in the lists of days 1 to D, from its upload on, under every ranker
in every section. Videos are numbered as in "Best ones missed", from 1 to `--catalog` plus
`--uploads` × `--days`.

**`--pin-days D`** is from 0 to a billion, and 14 by default. It needs `--pin`. With 0, nothing is
pinned, which gives a report to compare with. Any other D that's before the video's upload is a bad
option, and the message gives the upload day. The launch day is never affected. For an upload on days
2 to D, the heading says when the pin starts, as with `--pin 274 --pin-days 30`:

    Video #274 is pinned first from day 25 through day 30

Rankers rank and draw as usual, except that a video isn't an eligible newcomer while it's pinned. If
the pinned video would have been in a list anyway, it moves up. Otherwise the lowest video that
wasn't drawn as a newcomer drops out. The others keep their order. Its impressions and clicks count
like any others.

A list has no room for the pin if its every slot is reserved and has a newcomer. With the default
options, that's all the lists of the row "10 reserved slots". If a slot count had any such list, in any
world, its row stays in the table, but the advice on slots ignores it, and begins like this:

    With 10 reserved slots, the pin had no room in 44,800 of 44,800 lists.
    That row is left out of this advice.

The second number counts all worlds' lists on days 1 to D, from the upload on. If it's the `--slots`
row, the pin's section ends with the first of those lines too. If any budget's row had such a list,
the report says so in place of all its advice on budgets.

A section follows the one on luck. Lists is the share of the final quarter's lists that had the video
in any slot, and Clicks is its share of that quarter's clicks. This is from `--pin 7`:

    DOES A PINNED VIDEO STAY ON TOP?
    These are video #7's shares of the final quarter's lists and clicks.

      Ranker               Lists  Clicks
      Popularity         100% ±0   2% ±1
      Thompson sampling    0% ±0   0% ±0
      2 reserved slots     0% ±0   0% ±0

## The model

- Each video has one of eight topics, and an appeal that's usually low. Each viewer divides their
  interest among the topics.
- Day 0 is the launch, when the catalog is shown in random lists. Each later day brings new uploads,
  and gives each viewer one ranked list. Rankers learn of clicks overnight.
- The chance of a click is appeal × liking for the topic × attention, which falls down the list.
  Rankers know how fast it falls, and correct their click rates for it.
- Each click moves a little of the viewer's interest to that topic, so what's shown comes to be liked.

| Ranker | What it shows |
|-|-|
| Popularity | The videos with the most clicks so far |
| Thompson sampling | The best click rates, drawn for each visit from what each video's record makes plausible |
| Reserved slots | The best estimated click rates, and then randomly chosen newcomers in the last slots |

The results describe this model, and not a real site. As you read them, keep these in mind:

- Without a pin, popularity can never replace the launch's leaders, so its luck figures mostly show
  how noisy the launch was.
- Reserved slots differ from popularity in two ways, so compare with the row for 0 reserved slots to
  see what the slots themselves add.
- Even a ranker that knew every appeal would leave some good videos undiscovered, about 12% with the
  default options.
- A slot count has to be further behind to be clearly worse when there are few worlds, so two or
  three worlds rule out little.
- Rows tie if their mean satisfactions, out of 100, are within a billionth of each other. The advice
  on slots or budgets picks the earliest row that ties with the highest. A row that ties with that
  winner is never clearly worse, and a ranker that ties with the highest isn't "higher still".

## What's proved, and what's only tested

The proofs start from a run's settings. Getting those from the command line, including which video
`--pin N` means, is only tested. So are the report's figures, rows and advice.

Proved, of every list that a viewer is shown:

- It doesn't repeat a video, or include one before its upload day.
- It's full whenever enough videos have been uploaded. No upload goes online late.
- After the launch, in a run with reserved slots, its last slots go to eligible newcomers whenever
  there are enough for that list. If there are too few, every one of them gets a slot.
- Those newcomers take one turn each, and no other video does. With `--drop-weak`, a newcomer that
  was weak that morning takes none. That the bar for being weak has the right value is only tested.
- From day 1 through the pin's last day, it starts with the pinned video if that has been uploaded,
  unless every slot is reserved and has an eligible newcomer. The pinned video takes no turn then.
- If it goes without that video, its run's count of such lists goes up by one, and ends above 0. A run
  with no such list ends at 0. The report's totals, and leaving rows out of the advice, are only tested.
- It's just what the ranker returned, in the same order.
- It adds one impression to each of its videos, and none to any other.
- Showing it changes nobody else's taste, and changes the viewer's only if they click.

Proved of the rankings, before any pin, however large the catalog:

- Popularity leaves out no video online that has more clicks than one it shows.
- The ranking that fills the unreserved slots leaves out none with a better click rate.
- Thompson sampling draws once from each video's own record, and leaves out none with a better draw.

The last two assume that no rate or draw is NaN. Working out the rates and draws is only tested.

It's also proved that adding a pin to a ranking keeps its other videos in order and pushes out at most
the last, and that nothing changes on a day with no pin.

That a ranking puts its best videos first is only tested. So is what happens to it when newcomers are
added, with or without a pin: that the lowest videos make way, and the rest keep their order.

Also proved, for every input:

- No report is made for a pin of a day or more that would end before its video's upload. That every
  other pin is accepted, and the heading's days, are only tested.
- No video has more clicks than impressions.
- No video gets more turns than its budget, within a day or over a whole run.
- Each viewer gets exactly one list on the launch day, and on each day after it.
- A run's impressions and clicks add up to just those that were recorded as lists were shown. An
  upload starts with none.
- An impression counts as part of a look, and how much depends only on its slot and the position bias.
  That it's 1/n^b for slot n and bias b is only tested.
- A report compares popularity, Thompson sampling and the chosen number of reserved slots. Those, and
  the other slot counts that are tried, all run in the same worlds with the same settings. Budgets are
  compared in those worlds too, with the chosen number of slots and only the budget changed. Choosing
  which other slot counts and budgets to try is only tested.
- Of the good videos from before the final quarter, exactly those with less than one click for every
  four viewers are called undiscovered. Finding and counting the good videos, and finding the final
  quarter's first day, are only tested.

Rankers and hidden appeal:

- It's proved that a ranker is made from just its settings, the turns that it gave, and a history of
  uploads, impressions and clicks.
- The compiler stops a ranker from calling the code that knows appeal or tastes, or any module that
  leads there, including the one that reads the command line. It also stops any chain of calls from a
  run to the code that invents a world. test/hidden-appeal.sh tries each module in a scratch copy.
- That no hidden data reaches a ranker by another route, such as a constant that's worked out when the
  program is built, is only tested.

Only tested:

- Changing appeal or tastes that no click reveals makes no difference to what's shown.
- Whole runs match a slow, plain model (src/model.tests), whose rankers see just the history as it
  stood that morning, and the turns so far. That covers the order of each list, the clicks, the drift
  of tastes, satisfaction and newcomers' trials, with and without a budget, `--drop-weak` and a pin.
  The model shares the history, Thompson sampling's draws and the arithmetic of tastes, which have
  their own tests.
- A budget that's never reached changes no figure, and neither option affects popularity, Thompson
  sampling or the launch.
- A pin never changes the launch day's results, and with `--pin-days 0` it changes no other section.
- The measures, including taste shift, luck and a pinned video's shares, match their definitions in
  small generated worlds. Filled is checked on examples.
- The section on luck leaves out just those worlds that had no lucky video.
- Among 20,000 videos, each ranker shows the best one first wherever it is, and the good videos are
  found wherever they are.
- Newcomers get even chances, and appeal, topics, tastes and draws have the right distributions.
- The margin for "clearly worse" is within 0.005 of Student's t, for 2 to 301 worlds and a few
  counts up to a million. Of two equally good sides, it calls a given one worse 1 time in 40.
- The advice treats rows within a billionth as equal, and finds no difference in worlds where no
  ranker can make one.
- The report's wording, totals and advice, the options and their defaults, and that a report repeats.
- Every option can be read from a report, and running with them gives that report again.

Checked at run time: indexes and arithmetic that aren't proved safe. Nothing proves that a run ends,
or that it fits in memory.
