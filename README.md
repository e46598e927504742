# Recommendation feedback sandbox

Does whatever gets shown first stay on top? This command invents viewers with tastes and videos with
hidden appeal, and lets them and a ranker shape each other for months. It compares three rankers in
the same seeded worlds, and reports viewer satisfaction, concentration of attention, good videos
that were never discovered, whether luck beat quality, and how many slots newcomers need.

## Running it

    stet release -o out/feedback-sandbox

    out/feedback-sandbox                           # 8 worlds of 120 days, in about a second
    out/feedback-sandbox --worlds 30 --days 180    # longer, and with less noise
    out/feedback-sandbox --slots 1 --uploads 10    # less exploration, shared by more videos
    out/feedback-sandbox --drift 0 --seed 7        # other worlds, whose tastes never change
    out/feedback-sandbox --help

Here is one of the default report's five sections:

    DOES EARLY LUCK OUTWEIGH QUALITY?
    Lucky videos were in the top 10 by clicks after the launch, but not by appeal.
    Unlucky ones were in the top 10 by appeal, but not by clicks. There are as many
    of each. These are their shares of the final quarter's clicks.

      Ranker              Lucky  Unlucky  Worlds where luck won
      Popularity         42% ±8    0% ±0                 8 of 8
      Thompson sampling   0% ±0   30% ±9                 0 of 8
      2 reserved slots    0% ±0   27% ±8                 0 of 8

The time grows with worlds × days × viewers × videos, since Thompson sampling draws for every video
on every visit, and with the list's size too. Eight worlds of a year, with 2,000 viewers and 2,800
videos, take about 45 seconds on four cores. The exit code is 2 for a bad option, 1 if the report
can't be written, and 102 if the system refuses more memory.

## The model

- Each video has one of eight topics, and an appeal that's usually low. Each viewer divides their
  interest among the topics.
- Day 0 is the launch, when the catalog is shown in random lists. Each later day brings new uploads,
  and gives each viewer one ranked list. Rankers learn overnight.
- The chance of a click is appeal × liking for the topic × attention, which falls down the list.
  Rankers know how fast it falls, and correct their click rates for it.
- Each click moves a little of the viewer's interest to that topic, so what's shown comes to be liked.

| Ranker | What it shows |
|-|-|
| Popularity | The videos with the most clicks so far |
| Thompson sampling | The best click rates, drawn for each visit from what each video's record makes plausible |
| Reserved slots | The best estimated click rates, and then randomly chosen newcomers in the last slots |

The results describe this model, and not a real site. As you read them, keep these in mind:

- Popularity can never replace the launch's leaders, so its luck figures mostly show how noisy the
  launch was.
- Reserved slots differ from popularity in two ways, so compare with the row for 0 reserved slots to
  see what the slots themselves add.
- Even a ranker that knew every appeal would leave some good videos undiscovered, about 12% with the
  default options.
- A slot count has to be further behind to be clearly worse when there are few worlds, so two or
  three worlds rule out little.

## What's proved, and what's only tested

Proved, of every list that a viewer is shown:

- It doesn't repeat a video, or include one before its upload day.
- It's full whenever enough videos have been uploaded. No upload goes online late.
- In a run with reserved slots, its last slots go to eligible newcomers whenever there are enough.
  If there are too few, every one of them gets a slot. This goes by the world's own upload dates and
  the run's settings, whatever the ranker was told.
- It's just what the ranker returned, in the same order.
- It adds one impression to each of its videos, and none to any other.
- Showing it changes nobody else's taste, and changes the viewer's only if they click.

Proved of the rankers, however large the catalog:

- Popularity leaves out no video online that has more clicks than one it shows.
- The ranking that fills the unreserved slots leaves out none with a better click rate.
- Thompson sampling draws once from each video's own record, and leaves out none with a better draw.

The last two assume that rates and draws are numbers, and not NaN. That, their arithmetic, the order
within a list, and which of the ranking's videos make way for newcomers, are only tested.

Also proved, for every input:

- No video has more clicks than impressions.
- Each viewer gets exactly one list on the launch day, and on each day after it.
- A run's impressions and clicks add up to just those that were recorded as lists were shown. An
  upload starts with none.
- A recorded impression adds its slot's share of a look, and the shares in a ranker's history come
  from the run's position bias alone. That the share is 1/n^b is only tested.
- A study compares popularity, Thompson sampling and the chosen number of reserved slots. Each of
  those, and each step of the sweep, is measured by running that ranker in the same worlds with the
  same settings. Getting the settings from the command line, and the results into the right rows,
  is only tested.
- Of the good videos from before the final quarter, exactly those with less than one click for every
  four viewers count as undiscovered. Finding the good videos, and the final quarter's first day, is
  only tested.

Enforced by the compiler: a ranker can't call the code that knows appeal or tastes, directly or
through another module. It's proved to be made from just its settings and a history of uploads,
impressions and clicks. That no hidden data reaches it by another route, such as a new argument for
each visit, is only tested.

Only tested:

- Changing appeal or tastes that no click reveals makes no difference to what's shown.
- Whole runs match a slow, plain model (src/model.tests), whose rankers see just the history as it
  stood that morning. That covers the order of each list, the clicks, the drift of tastes,
  satisfaction and newcomers' trials. The model shares the history, Thompson sampling's draws and
  the arithmetic of tastes, which have their own tests.
- The measures, including taste shift and luck, match their definitions in small generated worlds.
- Among 20,000 videos, each ranker shows the best one first wherever it is, and the good videos are
  found wherever they are.
- Newcomers get even chances, and appeal, topics, tastes and draws have the right distributions.
- The margin for "clearly worse" is within 0.005 of Student's t, for 2 to 301 worlds and a few
  counts up to a million. Of two equally good sides, it calls a given one worse 1 time in 40.
- The report's wording, totals and advice, the options and their defaults, and that a report repeats.
- Every option can be read from a report, and running with them gives that report again.

Checked at run time: indexes and arithmetic that aren't proved safe. Nothing proves that a run ends,
or that it fits in memory.
