Recommendation feedback sandbox
8 worlds from seed 2, 12 days, 20 viewers, lists of 4
12 videos at the launch, then 1 upload a day
Position bias 1, drift 0.005
Figures are means over the worlds, ± one standard error.

VIEWER SATISFACTION
Satisfaction is a viewer's interest in the videos they look at, out of 100.
Taste shift is how much of their interest has moved to other topics.

  Ranker              All days  Final quarter  Taste shift
  Popularity         14.1 ±2.2      14.3 ±2.2        1% ±0
  Thompson sampling  14.0 ±1.4      16.1 ±1.9        1% ±0
  1 reserved slot    17.5 ±1.5      19.5 ±1.4        2% ±0

CONCENTRATION OF ATTENTION
Gini is 0 if all videos get the same clicks, and near 1 if one gets them all.

  Ranker             Top 4's share of clicks          Gini  Videos never shown
  Popularity                         100% ±0  0.910 ±0.005              50% ±0
  Thompson sampling                   80% ±4  0.800 ±0.024               0% ±0
  1 reserved slot                     94% ±1  0.872 ±0.009               0% ±0

GOOD VIDEOS NEVER DISCOVERED
A good video was among the 4 most appealing online on the day of its upload.
It's discovered at 5 clicks. Uploads in the final quarter aren't judged.

  Ranker             Never discovered  In all worlds
  Popularity                   66% ±5       33 of 49
  Thompson sampling            49% ±6       24 of 49
  1 reserved slot              51% ±4       25 of 49

  Best ones missed   World  Video  Appeal  Day  Impressions  Clicks
  Popularity             5     #2    80.6    0            7       0
  Popularity             7    #10    67.8    0           10       0
  Popularity             6    #20    65.2    8            0       0
  Thompson sampling      7    #10    67.8    0           27       1
  Thompson sampling      6    #20    65.2    8           14       3
  Thompson sampling      6     #2    62.8    0           17       0
  1 reserved slot        5     #2    80.6    0            9       1
  1 reserved slot        7    #10    67.8    0           13       0
  1 reserved slot        6     #2    62.8    0            5       0

DOES EARLY LUCK OUTWEIGH QUALITY?
Lucky videos were in the top 4 by clicks after the launch, but not by appeal.
Unlucky ones were in the top 4 by appeal, but not by clicks. There are as many
of each. These are their shares of the final quarter's clicks.

  Ranker              Lucky  Unlucky  Worlds where luck won
  Popularity         21% ±7    0% ±0                 6 of 8
  Thompson sampling   3% ±2   26% ±9                 1 of 8
  1 reserved slot     0% ±0  19% ±10                 0 of 8

HOW MUCH EXPLORATION DO NEW VIDEOS NEED?
Trial is the median upload's impressions in its first 3 days.
The slots that aren't reserved go to the best click rates.

  Ranker             Trial  Satisfaction  Final quarter  Never discovered
  0 reserved slots    8 ±4     17.0 ±1.9      18.1 ±1.8            53% ±4
  1 reserved slot    25 ±2     17.5 ±1.5      19.5 ±1.4            51% ±4
  2 reserved slots   41 ±1     15.7 ±1.3      17.6 ±1.2            54% ±4
  3 reserved slots   60 ±0     12.9 ±0.9      13.9 ±0.9            65% ±7
  4 reserved slots   60 ±0     14.4 ±1.4      16.5 ±1.7            65% ±6
  Thompson sampling  11 ±1     14.0 ±1.4      16.1 ±1.9            49% ±6

Of these slot counts, satisfaction was highest with 1 reserved slot.
That gave the median upload a trial of 25 impressions.
Slot counts that weren't clearly worse: 0, 2, 4.
