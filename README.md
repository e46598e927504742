# Recommendation feedback sandbox

Does whatever gets shown first stay on top? This command invents viewers with tastes and videos with
hidden appeal, and lets them and a ranker shape each other for months. It compares three rankers in
the same seeded worlds, and reports viewer satisfaction, concentration of attention, good videos
that were never discovered, whether luck beat quality, and how many slots newcomers need.

## Running it

    stet release -o out/feedback-sandbox

    out/feedback-sandbox                           # 8 worlds of 120 days, in about a second
    out/feedback-sandbox --worlds 30 --days 180    # longer, and with less noise
    out/feedback-sandbox --slots 1 --uploads 10    # less exploration, shared by more videos
    out/feedback-sandbox --drift 0 --seed 7        # other worlds, whose tastes never change
    out/feedback-sandbox --help

Here is one of the default report's five sections:

    DOES EARLY LUCK OUTWEIGH QUALITY?
    Lucky videos were in the top 10 by clicks after the launch, but not by appeal.
    Unlucky ones were in the top 10 by appeal, but not by clicks. There are as many
    of each. These are their shares of the final quarter's clicks.

      Ranker              Lucky  Unlucky  Worlds where luck won
      Popularity         42% ±8    0% ±0                 8 of 8
      Thompson sampling   0% ±0   30% ±9                 0 of 8
      2 reserved slots    0% ±0   27% ±8                 0 of 8

The time grows with worlds × days × viewers × videos, since Thompson sampling draws for every video
on every visit. Eight worlds of a year, with 2,000 viewers and 2,800 videos, take about 45 seconds
on four cores. The exit code is 2 for a bad option, and 1 if the report can't be written.

## The model

- Each video has one of eight topics, and an appeal that's usually low. Each viewer divides their
  interest among the topics.
- Day 0 is the launch, when the catalog is shown in random lists. Each later day brings new uploads,
  and gives each viewer one ranked list. Rankers learn overnight.
- The chance of a click is appeal × liking for the topic × attention, which falls down the list.
- Each click moves a little of the viewer's interest to that topic, so what's shown comes to be liked.

| Ranker | What it shows |
|-|-|
| Popularity | The videos with the most clicks so far |
| Thompson sampling | The best click rates, drawn for each visit from what each video's record makes plausible |
| Reserved slots | The best estimated click rates, and then randomly chosen newcomers in the last slots |

The results describe this model, and not a real site. Two things are worth knowing as you read them.
Popularity can never replace the launch's leaders, so its luck figures mostly show how noisy the
launch was. And reserved slots differ from popularity in two ways, so compare with the row for 0
reserved slots to see what the slots themselves add.

## What's proved, and what's only tested

Proved, for every input:

- No list that a viewer is shown repeats a video, or includes one before its upload day.
- No video has more clicks than impressions.
- A ranker's lists are full whenever enough videos are online.
- The reserved-slots ranker gives its last slots to eligible newcomers whenever there are enough.
  If there are too few, every one of them gets a slot.

Enforced by the compiler: a ranker is given only its settings, random numbers and the history of
uploads, impressions and clicks, and it can't call the code that knows appeal or tastes.

Only tested: that the simulation gives each ranker the right settings and history, and uploads each
video on its day; the order within a list; that newcomers get even chances; the random
distributions; clicks and drifting tastes; that rankers meet the same worlds, and that a report
repeats; and every figure in the report. Indexes and arithmetic that aren't proved safe are checked
at run time.
