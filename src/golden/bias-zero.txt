Recommendation feedback sandbox
1 world from seed 1, 16 days, 40 viewers, lists of 5
20 videos at the launch, then 1 upload a day
Position bias 0, drift 0.005
Figures are means over the worlds, ± one standard error.

VIEWER SATISFACTION
Satisfaction is a viewer's interest in the videos they look at, out of 100.
Taste shift is how much of their interest has moved to other topics.

  Ranker             All days  Final quarter  Taste shift
  Popularity             18.5           19.0           4%
  Thompson sampling      20.5           22.0           4%
  1 reserved slot        21.4           22.6           5%

CONCENTRATION OF ATTENTION
Gini is 0 if all videos get the same clicks, and near 1 if one gets them all.

  Ranker             Top 5's share of clicks   Gini  Videos never shown
  Popularity                             99%  0.902                 44%
  Thompson sampling                      87%  0.843                  0%
  1 reserved slot                        92%  0.859                  0%

GOOD VIDEOS NEVER DISCOVERED
A good video was among the 5 most appealing online on the day of its upload.
It's discovered at 10 clicks. Uploads in the final quarter aren't judged.

  Ranker             Never discovered  In all worlds
  Popularity                      50%         3 of 6
  Thompson sampling                0%         0 of 6
  1 reserved slot                  0%         0 of 6

  Best ones missed  World  Video  Appeal  Day  Impressions  Clicks
  Popularity            1    #26    53.4    6            0       0
  Popularity            1    #12    43.9    0            8       1
  Popularity            1    #18    32.1    0            8       1

DOES EARLY LUCK OUTWEIGH QUALITY?
Lucky videos were in the top 5 by clicks after the launch, but not by appeal.
Unlucky ones were in the top 5 by appeal, but not by clicks. There are as many
of each. These are their shares of the final quarter's clicks.

  Ranker             Lucky  Unlucky  Worlds where luck won
  Popularity           13%       0%                 1 of 1
  Thompson sampling     0%       9%                 0 of 1
  1 reserved slot       0%      27%                 0 of 1

HOW MUCH EXPLORATION DO NEW VIDEOS NEED?
Trial is the median upload's impressions in its first 4 days.
The slots that aren't reserved go to the best click rates.

  Ranker             Trial  Satisfaction  Final quarter  Never discovered
  0 reserved slots       0          22.3           22.9               17%
  1 reserved slot       42          21.4           22.6                0%
  2 reserved slots      80          19.3           19.6               17%
  3 reserved slots     119          16.8           16.6               33%
  4 reserved slots     160          13.1           12.5               67%
  5 reserved slots     160          12.2           12.4               50%
  Thompson sampling     14          20.5           22.0                0%

Of these slot counts, satisfaction was highest with 0 reserved slots.
That gave the median upload a trial of 0 impressions.
One world can't show whether that's more than chance.
