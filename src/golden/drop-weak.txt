Recommendation feedback sandbox
3 worlds from seed 3, 12 days, 80 viewers, lists of 4
10 videos at the launch, then 2 uploads a day
Position bias 1, drift 0.005
Weak newcomers are dropped
Figures are means over the worlds, ± one standard error.

VIEWER SATISFACTION
Satisfaction is a viewer's interest in the videos they look at, out of 100.
Taste shift is how much of their interest has moved to other topics.

  Ranker              All days  Final quarter  Taste shift
  Popularity         10.6 ±2.9      10.8 ±2.9        1% ±0
  Thompson sampling  14.9 ±2.2      16.8 ±1.4        1% ±0
  1 reserved slot    17.2 ±2.9      19.7 ±2.5        1% ±0

CONCENTRATION OF ATTENTION
Gini is 0 if all videos get the same clicks, and near 1 if one gets them all.

  Ranker             Top 4's share of clicks          Gini  Videos never shown
  Popularity                          99% ±0  0.939 ±0.004              71% ±0
  Thompson sampling                   75% ±4  0.821 ±0.013               0% ±0
  1 reserved slot                     87% ±4  0.878 ±0.014               0% ±0

GOOD VIDEOS NEVER DISCOVERED
A good video was among the 4 most appealing online on the day of its upload.
It's discovered at 20 clicks. Uploads in the final quarter aren't judged.

  Ranker             Never discovered  In all worlds
  Popularity                   73% ±4       20 of 27
  Thompson sampling            55% ±5       15 of 27
  1 reserved slot             61% ±11       17 of 27

  Best ones missed   World  Video  Appeal  Day  Impressions  Clicks
  Popularity             1    #12    59.6    1            0       0
  Popularity             3    #27    57.4    9            0       0
  Popularity             1    #18    56.8    4            0       0
  Thompson sampling      3    #27    57.4    9           56       5
  Thompson sampling      1    #18    56.8    4          157      10
  Thompson sampling      3     #6    36.8    0          151       8
  1 reserved slot        1    #18    56.8    4          117      15
  1 reserved slot        3    #22    38.5    6          119       5
  1 reserved slot        3     #6    36.8    0           32       0

DOES EARLY LUCK OUTWEIGH QUALITY?
Lucky videos were in the top 4 by clicks after the launch, but not by appeal.
Unlucky ones were in the top 4 by appeal, but not by clicks. There are as many
of each. These are their shares of the final quarter's clicks.

  Ranker             Lucky  Unlucky  Worlds where luck won
  Popularity         6% ±3    0% ±0                 2 of 3
  Thompson sampling  0% ±0    6% ±4                 0 of 3
  1 reserved slot    0% ±0    8% ±8                 0 of 3

HOW MUCH EXPLORATION DO NEW VIDEOS NEED?
Trial is the median upload's impressions in its first 6 days.
The slots that aren't reserved go to the best click rates.

  Ranker              Trial  Satisfaction  Final quarter  Never discovered
  0 reserved slots   27 ±27     16.3 ±3.2      18.6 ±2.6           62% ±15
  1 reserved slot    61 ±26     17.2 ±2.9      19.7 ±2.5           61% ±11
  2 reserved slots    64 ±8     16.4 ±2.0      18.7 ±0.9            61% ±7
  3 reserved slots   73 ±10     15.3 ±1.7      17.1 ±0.7           55% ±12
  4 reserved slots    69 ±7     11.3 ±1.0      13.7 ±0.3            61% ±7
  Thompson sampling  49 ±12     14.9 ±2.2      16.8 ±1.4            55% ±5

Of these slot counts, satisfaction was highest with 1 reserved slot.
That gave the median upload a trial of 61 impressions.
Slot counts that weren't clearly worse: 0, 2, 3, 4.
