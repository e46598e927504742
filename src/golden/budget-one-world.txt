Recommendation feedback sandbox
1 world from seed 1, 4 days, 10 viewers, lists of 3
3 videos at the launch, then 1 upload a day
Position bias 1, drift 0.005
A video's budget is 1 turn in the reserved slots
Figures are means over the worlds, ± one standard error.

VIEWER SATISFACTION
Satisfaction is a viewer's interest in the videos they look at, out of 100.
Taste shift is how much of their interest has moved to other topics.

  Ranker             All days  Final quarter  Taste shift
  Popularity             10.8           12.1           0%
  Thompson sampling       8.0            6.5           0%
  3 reserved slots       10.8           12.5           0%

CONCENTRATION OF ATTENTION
Gini is 0 if all videos get the same clicks, and near 1 if one gets them all.

  Ranker             Top 3's share of clicks   Gini  Videos never shown
  Popularity                            100%  0.821                 57%
  Thompson sampling                     100%  0.571                  0%
  3 reserved slots                      100%  0.816                  0%

GOOD VIDEOS NEVER DISCOVERED
A good video was among the 3 most appealing online on the day of its upload.
It's discovered at 3 clicks. Uploads in the final quarter aren't judged.

  Ranker             Never discovered  In all worlds
  Popularity                      80%         4 of 5
  Thompson sampling              100%         5 of 5
  3 reserved slots                80%         4 of 5

  Best ones missed   World  Video  Appeal  Day  Impressions  Clicks
  Popularity             1     #5    31.9    2            0       0
  Popularity             1     #1    21.4    0           50       0
  Popularity             1     #4     9.0    1            0       0
  Thompson sampling      1     #3    44.9    0           34       1
  Thompson sampling      1     #5    31.9    2           22       1
  Thompson sampling      1     #1    21.4    0           28       0
  3 reserved slots       1     #5    31.9    2           20       0
  3 reserved slots       1     #1    21.4    0           11       0
  3 reserved slots       1     #4     9.0    1           20       0

DOES EARLY LUCK OUTWEIGH QUALITY?
Lucky videos were in the top 3 by clicks after the launch, but not by appeal.
Unlucky ones were in the top 3 by appeal, but not by clicks. There are as many
of each. These are their shares of the final quarter's clicks.
Worlds with no lucky videos are left out.

  Ranker             Lucky  Unlucky  Worlds where luck won
  Popularity           n/a      n/a                    n/a
  Thompson sampling    n/a      n/a                    n/a
  3 reserved slots     n/a      n/a                    n/a

HOW MUCH EXPLORATION DO NEW VIDEOS NEED?
Trial is the median upload's impressions in its first 2 days.
The slots that aren't reserved go to the best click rates.

  Ranker             Trial  Satisfaction  Final quarter  Never discovered
  0 reserved slots      10          10.9           12.3               80%
  1 reserved slot       20          10.9           10.9               80%
  2 reserved slots      20          10.8           10.9               80%
  3 reserved slots      10          10.8           12.5               80%
  Thompson sampling     12           8.0            6.5              100%

Of these slot counts, satisfaction was highest with 0 reserved slots.
That gave the median upload a trial of 10 impressions.
One world can't show whether that's more than chance.

HOW LARGE A BUDGET DO NEW VIDEOS NEED?
Each row has 3 reserved slots. Filled is the share that went to turns.

  Budget    Trial  Filled  Satisfaction  Final quarter  Never discovered
  0 turns      10      0%          10.9           12.3               80%
  1 turn       10      6%          10.8           12.5               80%
  3 turns      20     18%          10.9           11.0               80%
  10 turns     20     50%           7.0            8.1              100%
  No limit     20     75%           7.2           11.0              100%

Of these budgets, satisfaction was highest with 0 turns.
One world can't show whether that's more than chance.
