Recommendation feedback sandbox
2 worlds from seed 3, 12 days, 20 viewers, lists of 4
12 videos at the launch, then 1 upload a day
Position bias 1, drift 0.005
Figures are means over the worlds, ± one standard error.

VIEWER SATISFACTION
Satisfaction is a viewer's interest in the videos they look at, out of 100.
Taste shift is how much of their interest has moved to other topics.

  Ranker              All days  Final quarter  Taste shift
  Popularity         11.5 ±0.9      12.2 ±0.6        1% ±0
  Thompson sampling  10.5 ±2.2      11.6 ±3.1        1% ±0
  1 reserved slot    14.5 ±1.2      17.1 ±2.7        1% ±0

CONCENTRATION OF ATTENTION
Gini is 0 if all videos get the same clicks, and near 1 if one gets them all.

  Ranker             Top 4's share of clicks          Gini  Videos never shown
  Popularity                         100% ±0  0.909 ±0.019              50% ±0
  Thompson sampling                   73% ±6  0.740 ±0.065               0% ±0
  1 reserved slot                     98% ±2  0.902 ±0.006               0% ±0

GOOD VIDEOS NEVER DISCOVERED
A good video was among the 4 most appealing online on the day of its upload.
It's discovered at 5 clicks. Uploads in the final quarter aren't judged.

  Ranker             Never discovered  In all worlds
  Popularity                   76% ±4        9 of 12
  Thompson sampling           63% ±23        8 of 12
  1 reserved slot              59% ±1        7 of 12

  Best ones missed   World  Video  Appeal  Day  Impressions  Clicks
  Popularity             1    #12    59.6    0           10       0
  Popularity             1    #18    56.8    6            0       0
  Popularity             1     #9    56.3    0            7       0
  Thompson sampling      1     #7    55.4    0           52       2
  Thompson sampling      2    #11    41.7    0           82       4
  Thompson sampling      1     #1    36.4    0           57       2
  1 reserved slot        1    #12    59.6    0           15       0
  1 reserved slot        1     #7    55.4    0           11       0
  1 reserved slot        1     #1    36.4    0           26       0

DOES EARLY LUCK OUTWEIGH QUALITY?
Lucky videos were in the top 4 by clicks after the launch, but not by appeal.
Unlucky ones were in the top 4 by appeal, but not by clicks. There are as many
of each. These are their shares of the final quarter's clicks.

  Ranker               Lucky  Unlucky  Worlds where luck won
  Popularity         33% ±26    0% ±0                 2 of 2
  Thompson sampling    0% ±0  36% ±36                 0 of 2
  1 reserved slot      0% ±0  23% ±23                 0 of 2

HOW MUCH EXPLORATION DO NEW VIDEOS NEED?
Trial is the median upload's impressions in its first 3 days.
The slots that aren't reserved go to the best click rates.

  Ranker             Trial  Satisfaction  Final quarter  Never discovered
  0 reserved slots   20 ±0     11.3 ±0.7      12.8 ±2.5           69% ±11
  1 reserved slot    29 ±4     14.5 ±1.2      17.1 ±2.7            59% ±1
  2 reserved slots   42 ±3     11.2 ±0.8      13.6 ±0.7           69% ±11
  3 reserved slots   60 ±0     11.1 ±0.8      12.2 ±1.2            49% ±9
  4 reserved slots   60 ±0     12.3 ±2.0      13.0 ±2.1            66% ±6
  Thompson sampling  14 ±2     10.5 ±2.2      11.6 ±3.1           63% ±23

Of these slot counts, satisfaction was highest with 1 reserved slot.
That gave the median upload a trial of 29 impressions.
Slot counts that weren't clearly worse: 0, 2, 3, 4.
