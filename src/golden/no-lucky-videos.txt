Recommendation feedback sandbox
6 worlds from seed 2, 10 days, 60 viewers, lists of 4
5 videos at the launch, then 2 uploads a day
Position bias 1, drift 0.005
Video #24 is pinned first through day 0
Figures are means over the worlds, ± one standard error.

VIEWER SATISFACTION
Satisfaction is a viewer's interest in the videos they look at, out of 100.
Taste shift is how much of their interest has moved to other topics.

  Ranker              All days  Final quarter  Taste shift
  Popularity         12.7 ±2.9      12.9 ±2.9        1% ±0
  Thompson sampling  16.4 ±2.2      19.0 ±2.1        1% ±0
  1 reserved slot    17.4 ±2.3      19.4 ±2.2        1% ±0

CONCENTRATION OF ATTENTION
Gini is 0 if all videos get the same clicks, and near 1 if one gets them all.

  Ranker             Top 4's share of clicks          Gini  Videos never shown
  Popularity                         100% ±0  0.929 ±0.006              80% ±0
  Thompson sampling                   82% ±4  0.802 ±0.025               0% ±0
  1 reserved slot                     88% ±3  0.851 ±0.016               0% ±0

GOOD VIDEOS NEVER DISCOVERED
A good video was among the 4 most appealing online on the day of its upload.
It's discovered at 15 clicks. Uploads in the final quarter aren't judged.

  Ranker             Never discovered  In all worlds
  Popularity                   77% ±6       43 of 54
  Thompson sampling            63% ±7       35 of 54
  1 reserved slot              61% ±5       34 of 54

  Best ones missed   World  Video  Appeal  Day  Impressions  Clicks
  Popularity             6    #10    73.6    3            0       0
  Popularity             2    #12    58.5    4            0       0
  Popularity             4    #13    54.7    4            0       0
  Thompson sampling      6     #7    47.7    1           38       0
  Thompson sampling      5    #12    43.7    4           93       4
  Thompson sampling      2    #16    42.4    6           39       1
  1 reserved slot        6    #10    73.6    3           22       1
  1 reserved slot        6     #7    47.7    1           31       0
  1 reserved slot        2    #16    42.4    6          222      14

DOES EARLY LUCK OUTWEIGH QUALITY?
Lucky videos were in the top 4 by clicks after the launch, but not by appeal.
Unlucky ones were in the top 4 by appeal, but not by clicks. There are as many
of each. These are their shares of the final quarter's clicks.
Worlds with no lucky videos are left out.

  Ranker             Lucky  Unlucky  Worlds where luck won
  Popularity         3% ±2    0% ±0                 2 of 3
  Thompson sampling  0% ±0    0% ±0                 0 of 3
  1 reserved slot    0% ±0    0% ±0                 0 of 3

DOES A PINNED VIDEO STAY ON TOP?
These are video #24's shares of the final quarter's lists and clicks.

  Ranker             Lists  Clicks
  Popularity         0% ±0   0% ±0
  Thompson sampling  5% ±0   1% ±0
  1 reserved slot    5% ±1   1% ±0

HOW MUCH EXPLORATION DO NEW VIDEOS NEED?
Trial is the median upload's impressions in its first 3 days.
The slots that aren't reserved go to the best click rates.

  Ranker              Trial  Satisfaction  Final quarter  Never discovered
  0 reserved slots   40 ±13     18.2 ±2.4      20.0 ±2.4            62% ±7
  1 reserved slot     56 ±8     17.4 ±2.3      19.4 ±2.2            61% ±5
  2 reserved slots    74 ±6     16.4 ±2.1      18.4 ±1.9            71% ±6
  3 reserved slots    93 ±2     14.7 ±1.6      16.4 ±1.6            78% ±3
  4 reserved slots   117 ±1      8.7 ±0.5       8.6 ±0.4            89% ±5
  Thompson sampling   47 ±7     16.4 ±2.2      19.0 ±2.1            63% ±7

Of these slot counts, satisfaction was highest with 0 reserved slots.
That gave the median upload a trial of 40 impressions.
