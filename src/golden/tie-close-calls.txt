Recommendation feedback sandbox
8 worlds from seed 6, 7 days, 400 viewers, lists of 10
10 videos at the launch, then 0 uploads a day
Position bias 0, drift 0
Figures are means over the worlds, ± one standard error.

VIEWER SATISFACTION
Satisfaction is a viewer's interest in the videos they look at, out of 100.
Taste shift is how much of their interest has moved to other topics.

  Ranker             All days  Final quarter  Taste shift
  Popularity         8.5 ±0.6       8.5 ±0.6        0% ±0
  Thompson sampling  8.5 ±0.6       8.5 ±0.6        0% ±0
  2 reserved slots   8.5 ±0.6       8.5 ±0.6        0% ±0

CONCENTRATION OF ATTENTION
Gini is 0 if all videos get the same clicks, and near 1 if one gets them all.

  Ranker             Top 10's share of clicks          Gini  Videos never shown
  Popularity                          100% ±0  0.433 ±0.004               0% ±0
  Thompson sampling                   100% ±0  0.434 ±0.004               0% ±0
  2 reserved slots                    100% ±0  0.434 ±0.003               0% ±0

GOOD VIDEOS NEVER DISCOVERED
A good video was among the 10 most appealing online on the day of its upload.
It's discovered at 100 clicks. Uploads in the final quarter aren't judged.

  Ranker             Never discovered  In all worlds
  Popularity                   31% ±4       25 of 80
  Thompson sampling            31% ±4       25 of 80
  2 reserved slots             31% ±4       25 of 80

  Best ones missed   World  Video  Appeal  Day  Impressions  Clicks
  Popularity             1     #5     7.7    0        3,200      90
  Popularity             8     #9     6.8    0        3,200      84
  Popularity             3     #1     6.5    0        3,200      95
  Thompson sampling      1     #5     7.7    0        3,200      92
  Thompson sampling      8     #9     6.8    0        3,200      83
  Thompson sampling      3     #1     6.5    0        3,200      94
  2 reserved slots       1     #5     7.7    0        3,200      90
  2 reserved slots       8     #9     6.8    0        3,200      81
  2 reserved slots       3     #1     6.5    0        3,200      88

DOES EARLY LUCK OUTWEIGH QUALITY?
Lucky videos were in the top 10 by clicks after the launch, but not by appeal.
Unlucky ones were in the top 10 by appeal, but not by clicks. There are as many
of each. These are their shares of the final quarter's clicks.
Worlds with no lucky videos are left out.

  Ranker             Lucky  Unlucky  Worlds where luck won
  Popularity           n/a      n/a                    n/a
  Thompson sampling    n/a      n/a                    n/a
  2 reserved slots     n/a      n/a                    n/a

HOW MUCH EXPLORATION DO NEW VIDEOS NEED?
Trial is the median upload's impressions in its first 14 days.
The slots that aren't reserved go to the best click rates.

  Ranker             Trial  Satisfaction  Final quarter  Never discovered
  0 reserved slots     n/a      8.5 ±0.6       8.5 ±0.6            31% ±4
  1 reserved slot      n/a      8.5 ±0.6       8.5 ±0.6            30% ±5
  2 reserved slots     n/a      8.5 ±0.6       8.5 ±0.6            31% ±4
  3 reserved slots     n/a      8.5 ±0.6       8.5 ±0.6            31% ±4
  4 reserved slots     n/a      8.5 ±0.6       8.5 ±0.6            30% ±5
  5 reserved slots     n/a      8.5 ±0.6       8.5 ±0.6            31% ±4
  6 reserved slots     n/a      8.5 ±0.6       8.5 ±0.6            30% ±5
  7 reserved slots     n/a      8.5 ±0.6       8.5 ±0.6            31% ±4
  8 reserved slots     n/a      8.5 ±0.6       8.5 ±0.6            30% ±5
  9 reserved slots     n/a      8.5 ±0.6       8.5 ±0.6            31% ±4
  10 reserved slots    n/a      8.5 ±0.6       8.5 ±0.6            31% ±4
  Thompson sampling    n/a      8.5 ±0.6       8.5 ±0.6            31% ±4

Of these slot counts, satisfaction was highest with 0 reserved slots.
Slot counts that weren't clearly worse: 1, 2, 3, 4, 5, 6, 7, 8, 9, 10.
