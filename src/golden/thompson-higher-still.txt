Recommendation feedback sandbox
3 worlds from seed -10, 24 days, 60 viewers, lists of 4
30 videos at the launch, then 1 upload a day
Position bias 1, drift 0.005
Figures are means over the worlds, ± one standard error.

VIEWER SATISFACTION
Satisfaction is a viewer's interest in the videos they look at, out of 100.
Taste shift is how much of their interest has moved to other topics.

  Ranker              All days  Final quarter  Taste shift
  Popularity         14.9 ±0.6      16.0 ±0.8        2% ±0
  Thompson sampling  17.1 ±0.9      19.3 ±1.3        2% ±0
  1 reserved slot    17.0 ±0.5      19.0 ±0.5        3% ±0

CONCENTRATION OF ATTENTION
Gini is 0 if all videos get the same clicks, and near 1 if one gets them all.

  Ranker             Top 4's share of clicks          Gini  Videos never shown
  Popularity                          99% ±0  0.948 ±0.002              44% ±0
  Thompson sampling                   67% ±7  0.845 ±0.025               0% ±0
  1 reserved slot                     83% ±5  0.906 ±0.016               0% ±0

GOOD VIDEOS NEVER DISCOVERED
A good video was among the 4 most appealing online on the day of its upload.
It's discovered at 15 clicks. Uploads in the final quarter aren't judged.

  Ranker             Never discovered  In all worlds
  Popularity                   71% ±8       13 of 18
  Thompson sampling            27% ±4        5 of 18
  1 reserved slot              51% ±5        9 of 18

  Best ones missed   World  Video  Appeal  Day  Impressions  Clicks
  Popularity             1     #6    71.2    0            9       0
  Popularity             3    #32    60.1    2            0       0
  Popularity             1    #46    55.5   16            0       0
  Thompson sampling      3    #48    52.7   18           91      13
  Thompson sampling      1    #37    52.6    7          104      12
  Thompson sampling      3    #20    47.0    0           91       4
  1 reserved slot        1     #6    71.2    0           30       1
  1 reserved slot        3    #32    60.1    2           21       1
  1 reserved slot        2    #40    48.3   10           47       0

DOES EARLY LUCK OUTWEIGH QUALITY?
Lucky videos were in the top 4 by clicks after the launch, but not by appeal.
Unlucky ones were in the top 4 by appeal, but not by clicks. There are as many
of each. These are their shares of the final quarter's clicks.

  Ranker               Lucky  Unlucky  Worlds where luck won
  Popularity         40% ±10    0% ±0                 3 of 3
  Thompson sampling    2% ±0  31% ±21                 0 of 3
  1 reserved slot      0% ±0  24% ±24                 0 of 3

HOW MUCH EXPLORATION DO NEW VIDEOS NEED?
Trial is the median upload's impressions in its first 14 days.
The slots that aren't reserved go to the best click rates.

  Ranker              Trial  Satisfaction  Final quarter  Never discovered
  0 reserved slots     0 ±0     16.9 ±0.5      18.3 ±0.6            66% ±3
  1 reserved slot     39 ±0     17.0 ±0.5      19.0 ±0.5            51% ±5
  2 reserved slots    97 ±7     16.9 ±1.7      20.3 ±2.1            66% ±3
  3 reserved slots   121 ±1     13.3 ±0.4      14.1 ±0.4            57% ±7
  4 reserved slots   154 ±1      9.0 ±0.1       8.6 ±0.6            67% ±9
  Thompson sampling   32 ±3     17.1 ±0.9      19.3 ±1.3            27% ±4

Of these slot counts, satisfaction was highest with 1 reserved slot.
That gave the median upload a trial of 39 impressions.
Slot counts that weren't clearly worse: 0, 2.
Rankers with higher satisfaction still: Thompson sampling.
