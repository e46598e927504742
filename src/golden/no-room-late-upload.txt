Recommendation feedback sandbox
2 worlds from seed 1, 10 days, 30 viewers, lists of 4
15 videos at the launch, then 2 uploads a day
Position bias 1, drift 0.005
Video #24 is pinned first from day 5 through day 5
Figures are means over the worlds, ± one standard error.

VIEWER SATISFACTION
Satisfaction is a viewer's interest in the videos they look at, out of 100.
Taste shift is how much of their interest has moved to other topics.

  Ranker              All days  Final quarter  Taste shift
  Popularity         15.5 ±3.4      16.8 ±4.7        1% ±0
  Thompson sampling  12.1 ±2.7      13.8 ±2.5        1% ±0
  1 reserved slot    15.9 ±5.7      17.5 ±6.9        1% ±0

CONCENTRATION OF ATTENTION
Gini is 0 if all videos get the same clicks, and near 1 if one gets them all.

  Ranker             Top 4's share of clicks          Gini  Videos never shown
  Popularity                          99% ±1  0.926 ±0.002              54% ±0
  Thompson sampling                  69% ±11  0.798 ±0.054               0% ±0
  1 reserved slot                     90% ±6  0.901 ±0.018               0% ±0

GOOD VIDEOS NEVER DISCOVERED
A good video was among the 4 most appealing online on the day of its upload.
It's discovered at 8 clicks. Uploads in the final quarter aren't judged.

  Ranker             Never discovered  In all worlds
  Popularity                  50% ±10        5 of 10
  Thompson sampling           50% ±10        5 of 10
  1 reserved slot             50% ±10        5 of 10

  Best ones missed   World  Video  Appeal  Day  Impressions  Clicks
  Popularity             1     #8    59.2    0            4       0
  Popularity             1    #26    53.4    6            0       0
  Popularity             1     #3    44.9    0            8       0
  Thompson sampling      1     #3    44.9    0           27       1
  Thompson sampling      1    #12    43.9    0           79       4
  Thompson sampling      2    #16    25.8    1           22       0
  1 reserved slot        2     #1    56.0    0           10       0
  1 reserved slot        1    #26    53.4    6           20       0
  1 reserved slot        1     #3    44.9    0           12       0

DOES EARLY LUCK OUTWEIGH QUALITY?
Lucky videos were in the top 4 by clicks after the launch, but not by appeal.
Unlucky ones were in the top 4 by appeal, but not by clicks. There are as many
of each. These are their shares of the final quarter's clicks.

  Ranker               Lucky  Unlucky  Worlds where luck won
  Popularity         12% ±12    0% ±0                 1 of 2
  Thompson sampling    1% ±1   33% ±7                 0 of 2
  1 reserved slot      0% ±0  12% ±12                 0 of 2

DOES A PINNED VIDEO STAY ON TOP?
These are video #24's shares of the final quarter's lists and clicks.

  Ranker             Lists  Clicks
  Popularity         0% ±0   0% ±0
  Thompson sampling  3% ±2   1% ±1
  1 reserved slot    0% ±0   0% ±0

HOW MUCH EXPLORATION DO NEW VIDEOS NEED?
Trial is the median upload's impressions in its first 3 days.
The slots that aren't reserved go to the best click rates.

  Ranker              Trial  Satisfaction  Final quarter  Never discovered
  0 reserved slots   15 ±15     14.5 ±4.7      16.2 ±5.0            60% ±0
  1 reserved slot     16 ±1     15.9 ±5.7      17.5 ±6.9           50% ±10
  2 reserved slots    32 ±0     12.4 ±3.0      13.9 ±3.6           50% ±10
  3 reserved slots    47 ±2     12.5 ±4.5      13.6 ±4.6            80% ±0
  4 reserved slots    59 ±0      8.0 ±1.4       9.0 ±0.1           100% ±0
  Thompson sampling   15 ±3     12.1 ±2.7      13.8 ±2.5           50% ±10

With 4 reserved slots, the pin had no room in 60 of 60 lists.
That row is left out of this advice.
Of these slot counts, satisfaction was highest with 1 reserved slot.
That gave the median upload a trial of 16 impressions.
Slot counts that weren't clearly worse: 0, 2, 3.
