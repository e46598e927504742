# Recommendation feedback sandbox

This command is for a video discovery team that worries that whatever gets shown first stays on top.
It invents viewers with tastes and videos with hidden appeal, and lets them and a ranker shape each
other for months. It compares three rankers in the same seeded worlds. The report shows viewer
satisfaction, concentration of attention, good videos that were never discovered and whether luck
beat quality, and it ends with advice on how many slots of a list to reserve for new videos.

## Running it

Build the command, and run it with no options. That simulates 8 worlds of 120 days, in about a second.

    stet release -o out/feedback-sandbox
    out/feedback-sandbox

This is the last of the report's five sections, with its advice:

    HOW MUCH EXPLORATION DO NEW VIDEOS NEED?
    Trial is the median upload's impressions in its first 14 days.
    The slots that aren't reserved go to the best click rates.

      Ranker               Trial  Satisfaction  Final quarter  Never discovered
      0 reserved slots      0 ±0     32.3 ±1.0      36.5 ±1.1            75% ±2
      1 reserved slot     133 ±0     33.6 ±1.1      39.8 ±1.7            56% ±4
      2 reserved slots    266 ±0     33.3 ±1.2      39.2 ±1.7            51% ±4
      3 reserved slots    399 ±1     33.1 ±1.2      39.6 ±1.8            55% ±2
      4 reserved slots    532 ±1     31.9 ±0.9      38.1 ±1.2            59% ±3
      5 reserved slots    664 ±0     30.9 ±1.1      36.4 ±1.6            58% ±3
      6 reserved slots    797 ±0     28.6 ±0.7      33.8 ±0.8            60% ±4
      7 reserved slots    931 ±1     26.6 ±1.0      31.1 ±1.4            67% ±2
      8 reserved slots   1062 ±1     24.2 ±0.9      27.7 ±1.2            71% ±4
      9 reserved slots   1194 ±1     20.0 ±0.8      22.6 ±1.1            76% ±5
      10 reserved slots  1327 ±1      8.5 ±0.1       8.6 ±0.3            76% ±3
      Thompson sampling    60 ±3     32.8 ±1.5      40.1 ±2.2            23% ±4

    Of these slot counts, satisfaction was highest with 1 reserved slot.
    That gave the median upload a trial of 133 impressions.
    Slot counts that weren't clearly worse: 0, 2, 3.

So in these worlds, reserving one slot in ten did best, but eight worlds are too few to rule out 0, 2
or 3. Each figure is a mean over the worlds, ± one standard error. Satisfaction is a viewer's interest
in the videos that they look at, out of 100. If popularity or Thompson sampling beats every slot
count, a last line names it as having "higher satisfaction still".

Options change the worlds and the question, and `--help` lists them all.

    out/feedback-sandbox --worlds 30 --days 180    # longer, and with less noise
    out/feedback-sandbox --slots 1 --uploads 10    # less exploration, shared by more videos
    out/feedback-sandbox --drift 0 --seed 7        # other worlds, whose tastes never change
    out/feedback-sandbox --budget 100 --drop-weak  # shorten trials, and compare budgets
    out/feedback-sandbox --pin 7 --pin-days 30     # feature a video, and see if it stays on top

The time grows with worlds × days × viewers × videos, since Thompson sampling draws for every video
on every visit, and with the list's size too. Eight worlds of a year, with 2,000 viewers and 2,800
videos, take about 45 seconds on four cores. The exit code is 2 for a bad option, 1 if the report
can't be written, and 102 if the system refuses more memory.

## The model

- Each video has one of eight topics, and an appeal that's usually low. Each viewer divides their
  interest among the topics.
- Day 0 is the launch, when the catalog is shown in random lists. Each later day brings new uploads,
  and gives each viewer one ranked list. Rankers learn of clicks overnight.
- The chance of a click is appeal × liking for the topic × attention, which falls down the list.
  Rankers know how fast it falls, and correct their click rates for it.
- Each click moves a little of the viewer's interest to that topic, so what's shown comes to be liked.
- A video is a *newcomer* for its first `--newcomer-days` days, counting the day of its upload. Its
  *trial* is the impressions that it gets in that time.
- A video is *good* if, on the day of its upload, it had enough appeal to belong in a list. It's
  *discovered* once it has one click for every four viewers.
- A video is *lucky* if the launch's clicks would put it in a list but its appeal wouldn't. A world
  with no lucky videos is left out of the section on luck, which says so. If no world remains, as with
  `--catalog 10`, its three columns say "n/a".

| Ranker | What it shows |
|-|-|
| Popularity | The videos with the most clicks so far |
| Thompson sampling | The best click rates, drawn for each visit from what each video's record makes plausible |
| Reserved slots | The best estimated click rates, and then randomly chosen newcomers in the last slots |

## Limits of the results

The results describe this model, and not a real site. Keep these limits in mind as you read them.

- Without a pin, popularity can never replace the launch's leaders, so its luck figures mostly show
  how noisy the launch was.
- Reserved slots differ from popularity in two ways, so compare with the row for 0 reserved slots to
  see what the slots themselves add.
- A tie in a ranking goes to the lower video number, which colors a pin's comparison when there are
  few clicks. With `--viewers 20 --pin-days 0`, popularity has the video in 100% of lists for
  `--pin 1`, and in 0% for `--pin 200`, though appeal has nothing to do with the number.
- The bar for "discovered" ignores the list's size and the position bias, so compare that figure only
  within one report. `--catalog 10 --uploads 0 --days 14` misses about 61% of the good videos, with
  every video in every list. Even a ranker that knew every appeal would miss about 12% with the
  default options.
- "Clearly worse" doesn't allow for the winner being the best of many rows. Its margin is set to be
  wrong 1 time in 40 for two rows chosen beforehand, so when rows are close, it can rule out a good
  one more often than that.
- A row has to be further behind to be clearly worse when there are few worlds, so two or three worlds
  rule out little.
- Rows tie if their mean satisfactions, out of 100, are within a billionth of each other. The advice
  on slots or budgets picks the earliest row that ties with the highest. A row that ties with that
  winner is never clearly worse, and a ranker that ties with the highest isn't "higher still".

## Shortening a newcomer's trial

By default, a newcomer is eligible for the reserved slots on all of its `--newcomer-days`, so its
trial grows with the audience. Two options make it ineligible sooner, alone or together. They apply to
every number of reserved slots, and not to popularity, Thompson sampling or the launch day. An
ineligible video can still earn an ordinary slot, and reserved slots with no eligible newcomer go back
to the ranking.

**`--budget N`** gives each video at most N turns, over all days. A video takes a turn when it's
drawn for a reserved slot in one list, even if it had also earned an ordinary slot there. After its
last turn, it's ineligible from the very next list. N is from 0 to a billion.

The report then ends with another section, which compares the budgets N÷10, N÷3, N, 3N and 10N and
no limit, each with `--slots` reserved slots and the other options as given. Its column Filled is all
turns divided by slots × viewers × days. Trial counts ordinary impressions too, so it can be above
the budget.

**`--drop-weak`** leaves out newcomers that are doing badly. Each morning, the bar is the click rate
of the last video in a full list of the best click rates, and E is a newcomer's looks so far times
the bar. (A look is an impression, weighted by its slot's attention.) If its clicks so far are fewer
than E − √E, it's ineligible that day. An untried video is never weak, and a weak one may come back on
a later day, with whatever budget it had left.

## Pinning a video

**`--pin N`** shows video #N first in the lists of days 1 to D, from its upload on, under every ranker
in every section. Videos are numbered as in "Best ones missed", from 1 to `--catalog` plus
`--uploads` × `--days`.

**`--pin-days D`** is from 0 to a billion, and 14 by default. It needs `--pin`. With 0, nothing is
pinned, which gives a report to compare with. Any other D that's before the video's upload is a bad
option, and the message gives the upload day. The launch day is never affected. For an upload on days
2 to D, the heading says when the pin starts, as with `--pin 274 --pin-days 30`:

    Video #274 is pinned first from day 25 through day 30

Rankers rank and draw as usual, except that a video isn't an eligible newcomer while it's pinned. If
the pinned video would have been in a list anyway, it moves up. Otherwise the lowest video that
wasn't drawn as a newcomer drops out. The others keep their order. Its impressions and clicks count
like any others.

A list has no room for the pin if its every slot is reserved and has a newcomer. With the default
options, that's all the lists of the row "10 reserved slots". If a slot count had any such list, in any
world, its row stays in the table, but the advice on slots ignores it, and begins like this:

    With 10 reserved slots, the pin had no room in 44,800 of 44,800 lists.
    That row is left out of this advice.

The second number counts all worlds' lists on days 1 to D, from the upload on. If it's the `--slots`
row, the pin's section ends with the first of those lines too. If any budget's row had such a list,
the report says so in place of all its advice on budgets.

A section follows the one on luck. Lists is the share of the final quarter's lists that had the video
in any slot, and Clicks is its share of that quarter's clicks. This is from `--pin 7`:

    DOES A PINNED VIDEO STAY ON TOP?
    These are video #7's shares of the final quarter's lists and clicks.

      Ranker               Lists  Clicks
      Popularity         100% ±0   2% ±1
      Thompson sampling    0% ±0   0% ±0
      2 reserved slots     0% ±0   0% ±0

## What's proved

`stet prove` shows that these hold for every input. The proofs start from a run's settings, and don't
cover the figures or the advice that the report prints. Nothing proves that a run ends, or that it
fits in memory, and any index or sum that isn't proved safe is checked as the program runs.

**Every list that a viewer is shown**

- It doesn't repeat a video, or include one before its upload day.
- It's full whenever enough videos have been uploaded, and no upload goes online late.
- It's just what the ranker returned, in the same order.
- It adds one impression to each of its videos, and none to any other.
- Showing it changes nobody else's taste, and changes the viewer's only if they click.

**Rankings, before any pin or newcomer is added**

- A ranker is made from just its settings, the turns that it gave, and a history of uploads,
  impressions and clicks.
- Popularity leaves out no video online that has more clicks than one it shows.
- The ranking that fills the unreserved slots leaves out none with a better click rate, so long as no
  rate is NaN.
- Thompson sampling draws once from each video's own record. It leaves out none with a better draw, so
  long as no draw is NaN.

**Reserved slots**

- After the launch, a list's reserved slots go to eligible newcomers whenever there are enough. If
  there are too few, every one of them gets a slot.
- Those newcomers take one turn each, and no other video does.
- No video gets more turns than its budget, within a day or over a whole run.
- With `--drop-weak`, a newcomer that fell short of that morning's bar takes no turn.

**Pins**

- From day 1 through the pin's last day, a list starts with the pinned video if that has been
  uploaded, unless every slot is reserved and has an eligible newcomer. The pinned video takes no turn
  on those days.
- Adding a pin to a ranking keeps its other videos in order, and pushes out at most the last. On a day
  with no pin, the ranking is left as it is.
- Each list that goes without its pin adds one to its run's count of such lists. That count ends above
  0 just if there was one.
- No report is made for a pin of a day or more that would end before its video's upload.

**Runs and comparisons**

- Each viewer gets exactly one list on the launch day, and on each day after it.
- No video has more clicks than impressions.
- A run's impressions and clicks add up to just those that were recorded as lists were shown. An
  upload starts with none.
- How much of a look an impression counts for depends only on its slot and the position bias.
- Popularity, Thompson sampling, the chosen number of reserved slots and the other slot counts that
  are tried all run in the same worlds, with the same settings. Budgets run in those worlds too, with
  the chosen number of slots and only the budget changed.
- Of the videos that were found to be good and to come before the final quarter, exactly those with
  less than one click for every four viewers count as undiscovered.

**Hidden appeal**

- The compiler stops a ranker from calling the code that knows appeal or tastes, or any module that
  leads there, including the one that reads the command line.
- It also stops any chain of calls from a run to the code that invents a world.

## What's only tested

`stet test --scripts` checks these on examples, on generated inputs and on runs of the real size.

**The simulation**

- Whole runs match a slow, plain model (src/model.tests), with and without a budget, `--drop-weak` and
  a pin. That covers the order of each list, the clicks, the drift of tastes, satisfaction and
  newcomers' trials. The model shares the history, Thompson sampling's draws and the arithmetic of
  tastes, which have their own tests.
- Click rates, Thompson sampling's draws and the bar for weak newcomers have the right values, and an
  impression in slot n counts as 1/n^b of a look, for a position bias of b.
- A ranking puts its best videos first, even among 20,000. When newcomers are added, with or without
  a pin, the lowest videos make way and the rest keep their order.
- Newcomers get even chances, and appeal, topics and tastes have the right distributions.
- A budget that's never reached changes no figure. Neither a budget nor `--drop-weak` affects
  popularity, Thompson sampling or the launch.
- A pin never changes the launch day's results, and with `--pin-days 0` it changes no other section.
- Changing appeal or tastes that no click reveals makes no difference to what's shown. That's the only
  check on routes that the compiler doesn't stop, such as a constant that's worked out when the program
  is built.

**The figures and the advice**

- The measures, including taste shift, luck, Filled and a pinned video's shares, match their
  definitions.
- The good videos are found and counted, even among 20,000, and the final quarter starts on the right
  day.
- The section on luck leaves out just those worlds that had no lucky video.
- The right slot counts and budgets are tried.
- The advice names the right winner, close calls and better rankers. It treats rows within a billionth
  as equal, and finds no difference in worlds where no ranker can make one.
- The margin for "clearly worse" is within 0.005 of Student's t, for 2 to 301 worlds and a few counts
  up to a million. Of two equally good sides, it calls a given one worse 1 time in 40.
- The report gives the right totals of lists that had no room for the pin, and the advice leaves those
  rows out.

**The command**

- The options and their defaults give the right settings, including which video `--pin N` means. A pin
  that reaches its video's upload is accepted, and the heading gives its days.
- The report has the right rows and wording, and the same options give the same report.
- Every option can be read from a report, and running with them gives that report again.

## Finding your way in the code

src/main.stet reads the options, and study.stet runs each ranker in each world. A world comes from
worlds.stet, simulation.stet plays its days, and rankers.stet makes its lists. measures.stet sums up a
run, advice.stet judges the outcomes, and report.stet words it all. package.stet says which modules may
call which, and test/hidden-appeal.sh tries to break those limits. NOTES.md has the rules that must
always hold, and the finer ones that this page leaves out.
