Recommendation feedback sandbox
2 worlds from seed 5, 20 days, 30 viewers, lists of 4
15 videos at the launch, then 2 uploads a day
Position bias 1, drift 0.005
Video #16 is pinned first through day 14
Figures are means over the worlds, ± one standard error.

VIEWER SATISFACTION
Satisfaction is a viewer's interest in the videos they look at, out of 100.
Taste shift is how much of their interest has moved to other topics.

  Ranker              All days  Final quarter  Taste shift
  Popularity         12.5 ±0.7      16.5 ±1.0        2% ±0
  Thompson sampling  11.3 ±0.7      15.5 ±3.3        1% ±0
  1 reserved slot    14.1 ±0.4      22.3 ±2.0        2% ±0

CONCENTRATION OF ATTENTION
Gini is 0 if all videos get the same clicks, and near 1 if one gets them all.

  Ranker             Top 4's share of clicks          Gini  Videos never shown
  Popularity                          99% ±1  0.954 ±0.001              71% ±0
  Thompson sampling                   57% ±2  0.820 ±0.006               0% ±0
  1 reserved slot                     91% ±3  0.936 ±0.001               0% ±0

GOOD VIDEOS NEVER DISCOVERED
A good video was among the 4 most appealing online on the day of its upload.
It's discovered at 8 clicks. Uploads in the final quarter aren't judged.

  Ranker             Never discovered  In all worlds
  Popularity                   76% ±1       10 of 13
  Thompson sampling           54% ±21        6 of 13
  1 reserved slot              71% ±4        9 of 13

  Best ones missed   World  Video  Appeal  Day  Impressions  Clicks
  Popularity             2    #40    77.4   13            0       0
  Popularity             2     #6    67.3    0            7       0
  Popularity             2    #25    66.3    5            0       0
  Thompson sampling      1     #7    65.0    0           24       0
  Thompson sampling      1    #11    54.8    0          100       6
  Thompson sampling      1    #13    52.7    0           77       3
  1 reserved slot        2     #6    67.3    0            7       0
  1 reserved slot        2    #25    66.3    5           15       1
  1 reserved slot        1     #7    65.0    0            9       0

DOES EARLY LUCK OUTWEIGH QUALITY?
Lucky videos were in the top 4 by clicks after the launch, but not by appeal.
Unlucky ones were in the top 4 by appeal, but not by clicks. There are as many
of each. These are their shares of the final quarter's clicks.

  Ranker               Lucky  Unlucky  Worlds where luck won
  Popularity         18% ±14    0% ±0                 2 of 2
  Thompson sampling    0% ±0    6% ±1                 0 of 2
  1 reserved slot      6% ±6    0% ±0                 1 of 2

DOES A PINNED VIDEO STAY ON TOP?
These are video #16's shares of the final quarter's lists and clicks.

  Ranker               Lists  Clicks
  Popularity         100% ±0   4% ±1
  Thompson sampling    0% ±0   0% ±0
  1 reserved slot      0% ±0   0% ±0

HOW MUCH EXPLORATION DO NEW VIDEOS NEED?
Trial is the median upload's impressions in its first 1 day.
The slots that aren't reserved go to the best click rates.

  Ranker             Trial  Satisfaction  Final quarter  Never discovered
  0 reserved slots    0 ±0     14.7 ±0.6      21.5 ±0.9            71% ±4
  1 reserved slot    15 ±0     14.1 ±0.4      22.3 ±2.0            71% ±4
  2 reserved slots   30 ±0     12.4 ±0.7      20.2 ±2.2            76% ±1
  3 reserved slots   30 ±0     12.4 ±0.7      20.2 ±2.2            76% ±1
  4 reserved slots   30 ±0     12.4 ±0.7      20.2 ±2.2            76% ±1
  Thompson sampling   3 ±0     11.3 ±0.7      15.5 ±3.3           54% ±21

Of these slot counts, satisfaction was highest with 0 reserved slots.
That gave the median upload a trial of 0 impressions.
Slot counts that weren't clearly worse: 1, 2, 3, 4.
