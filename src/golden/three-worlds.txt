Recommendation feedback sandbox
3 worlds from seed 1, 12 days, 20 viewers, lists of 4
12 videos at the launch, then 1 upload a day
Position bias 1, drift 0.005
Figures are means over the worlds, ± one standard error.

VIEWER SATISFACTION
Satisfaction is a viewer's interest in the videos they look at, out of 100.
Taste shift is how much of their interest has moved to other topics.

  Ranker              All days  Final quarter  Taste shift
  Popularity         17.2 ±1.4      17.6 ±1.5        1% ±0
  Thompson sampling  14.6 ±1.4      16.4 ±1.9        1% ±0
  1 reserved slot    18.6 ±1.0      20.0 ±1.4        1% ±0

CONCENTRATION OF ATTENTION
Gini is 0 if all videos get the same clicks, and near 1 if one gets them all.

  Ranker             Top 4's share of clicks          Gini  Videos never shown
  Popularity                         100% ±0  0.916 ±0.008              50% ±0
  Thompson sampling                   84% ±2  0.836 ±0.019               1% ±1
  1 reserved slot                     97% ±0  0.885 ±0.023               0% ±0

GOOD VIDEOS NEVER DISCOVERED
A good video was among the 4 most appealing online on the day of its upload.
It's discovered at 5 clicks. Uploads in the final quarter aren't judged.

  Ranker             Never discovered  In all worlds
  Popularity                   58% ±9       10 of 17
  Thompson sampling            53% ±3        9 of 17
  1 reserved slot              41% ±5        7 of 17

  Best ones missed   World  Video  Appeal  Day  Impressions  Clicks
  Popularity             1    #14    73.0    2            0       0
  Popularity             3    #19    59.8    7            0       0
  Popularity             1     #3    44.9    0            6       0
  Thompson sampling      1     #3    44.9    0           54       3
  Thompson sampling      1    #12    43.9    0           54       2
  Thompson sampling      3    #12    42.3    0           36       4
  1 reserved slot        1    #14    73.0    2           14       0
  1 reserved slot        3     #1    45.9    0           11       0
  1 reserved slot        1     #3    44.9    0            9       0

DOES EARLY LUCK OUTWEIGH QUALITY?
Lucky videos were in the top 4 by clicks after the launch, but not by appeal.
Unlucky ones were in the top 4 by appeal, but not by clicks. There are as many
of each. These are their shares of the final quarter's clicks.

  Ranker               Lucky  Unlucky  Worlds where luck won
  Popularity         13% ±13    0% ±0                 1 of 3
  Thompson sampling    2% ±2    5% ±5                 0 of 3
  1 reserved slot      0% ±0   15% ±9                 0 of 3

HOW MUCH EXPLORATION DO NEW VIDEOS NEED?
Trial is the median upload's impressions in its first 3 days.
The slots that aren't reserved go to the best click rates.

  Ranker             Trial  Satisfaction  Final quarter  Never discovered
  0 reserved slots   20 ±0     19.4 ±2.1      21.5 ±2.5            47% ±3
  1 reserved slot    23 ±2     18.6 ±1.0      20.0 ±1.4            41% ±5
  2 reserved slots   40 ±1     18.2 ±1.6      19.4 ±1.5            52% ±8
  3 reserved slots   60 ±0     14.6 ±2.2      14.0 ±2.4            70% ±7
  4 reserved slots   60 ±0     13.0 ±0.7      14.1 ±0.3            77% ±5
  Thompson sampling  12 ±1     14.6 ±1.4      16.4 ±1.9            53% ±3

Of these slot counts, satisfaction was highest with 0 reserved slots.
That gave the median upload a trial of 20 impressions.
Slot counts that weren't clearly worse: 1, 2, 4.
