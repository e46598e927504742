Recommendation feedback sandbox
1 world from seed 1, 16 days, 40 viewers, lists of 5
20 videos at the launch, then 1 upload a day
Position bias 2, drift 0
Figures are means over the worlds, ± one standard error.

VIEWER SATISFACTION
Satisfaction is a viewer's interest in the videos they look at, out of 100.
Taste shift is how much of their interest has moved to other topics.

  Ranker             All days  Final quarter  Taste shift
  Popularity             17.2           17.2           0%
  Thompson sampling      16.6           17.7           0%
  1 reserved slot        23.1           24.2           0%

CONCENTRATION OF ATTENTION
Gini is 0 if all videos get the same clicks, and near 1 if one gets them all.

  Ranker             Top 5's share of clicks   Gini  Videos never shown
  Popularity                            100%  0.948                 44%
  Thompson sampling                      78%  0.825                  0%
  1 reserved slot                        99%  0.950                  0%

GOOD VIDEOS NEVER DISCOVERED
A good video was among the 5 most appealing online on the day of its upload.
It's discovered at 10 clicks. Uploads in the final quarter aren't judged.

  Ranker             Never discovered  In all worlds
  Popularity                      67%         4 of 6
  Thompson sampling               50%         3 of 6
  1 reserved slot                 50%         3 of 6

  Best ones missed   World  Video  Appeal  Day  Impressions  Clicks
  Popularity             1     #8    59.2    0            8       0
  Popularity             1    #26    53.4    6            0       0
  Popularity             1    #12    43.9    0            8       0
  Thompson sampling      1    #26    53.4    6          158       6
  Thompson sampling      1    #12    43.9    0          138       4
  Thompson sampling      1    #18    32.1    0           41       0
  1 reserved slot        1     #8    59.2    0           15       0
  1 reserved slot        1    #26    53.4    6          169       1
  1 reserved slot        1    #12    43.9    0           12       0

DOES EARLY LUCK OUTWEIGH QUALITY?
Lucky videos were in the top 5 by clicks after the launch, but not by appeal.
Unlucky ones were in the top 5 by appeal, but not by clicks. There are as many
of each. These are their shares of the final quarter's clicks.

  Ranker             Lucky  Unlucky  Worlds where luck won
  Popularity            0%       0%                 0 of 1
  Thompson sampling     3%      79%                 0 of 1
  1 reserved slot       0%       0%                 0 of 1

HOW MUCH EXPLORATION DO NEW VIDEOS NEED?
Trial is the median upload's impressions in its first 4 days.
The slots that aren't reserved go to the best click rates.

  Ranker             Trial  Satisfaction  Final quarter  Never discovered
  0 reserved slots      40          24.1           25.9               50%
  1 reserved slot       43          23.1           24.2               50%
  2 reserved slots      81          21.6           21.7               83%
  3 reserved slots     121          23.2           22.3               50%
  4 reserved slots     160          21.8           21.8               83%
  5 reserved slots     160          18.3           21.7               67%
  Thompson sampling     28          16.6           17.7               50%

Of these slot counts, satisfaction was highest with 0 reserved slots.
That gave the median upload a trial of 40 impressions.
One world can't show whether that's more than chance.
