Recommendation feedback sandbox
1 world from seed 2, 16 days, 40 viewers, lists of 5
20 videos at the launch, then 1 upload a day
Position bias 0.5, drift 0.1
Figures are means over the worlds, ± one standard error.

VIEWER SATISFACTION
Satisfaction is a viewer's interest in the videos they look at, out of 100.
Taste shift is how much of their interest has moved to other topics.

  Ranker             All days  Final quarter  Taste shift
  Popularity             14.9           16.7          39%
  Thompson sampling      18.2           22.6          38%
  1 reserved slot        20.0           24.3          45%

CONCENTRATION OF ATTENTION
Gini is 0 if all videos get the same clicks, and near 1 if one gets them all.

  Ranker             Top 5's share of clicks   Gini  Videos never shown
  Popularity                            100%  0.911                 44%
  Thompson sampling                      86%  0.859                  0%
  1 reserved slot                        94%  0.881                  0%

GOOD VIDEOS NEVER DISCOVERED
A good video was among the 5 most appealing online on the day of its upload.
It's discovered at 10 clicks. Uploads in the final quarter aren't judged.

  Ranker             Never discovered  In all worlds
  Popularity                      63%         5 of 8
  Thompson sampling               38%         3 of 8
  1 reserved slot                 38%         3 of 8

  Best ones missed   World  Video  Appeal  Day  Impressions  Clicks
  Popularity             1    #27    63.0    7            0       0
  Popularity             1    #21    62.2    1            0       0
  Popularity             1    #25    58.0    5            0       0
  Thompson sampling      1    #11    42.3    0           72       5
  Thompson sampling      1    #16    32.4    0          129       7
  Thompson sampling      1    #12    24.6    0           43       2
  1 reserved slot        1    #27    63.0    7           67       5
  1 reserved slot        1    #11    42.3    0           18       0
  1 reserved slot        1    #12    24.6    0           21       0

DOES EARLY LUCK OUTWEIGH QUALITY?
Lucky videos were in the top 5 by clicks after the launch, but not by appeal.
Unlucky ones were in the top 5 by appeal, but not by clicks. There are as many
of each. These are their shares of the final quarter's clicks.

  Ranker             Lucky  Unlucky  Worlds where luck won
  Popularity           14%       0%                 1 of 1
  Thompson sampling     1%       4%                 0 of 1
  1 reserved slot       0%       0%                 0 of 1

HOW MUCH EXPLORATION DO NEW VIDEOS NEED?
Trial is the median upload's impressions in its first 4 days.
The slots that aren't reserved go to the best click rates.

  Ranker             Trial  Satisfaction  Final quarter  Never discovered
  0 reserved slots       0          18.6           22.1               50%
  1 reserved slot       40          20.0           24.3               38%
  2 reserved slots      83          16.1           17.7               50%
  3 reserved slots     117          17.3           19.9               38%
  4 reserved slots     160          13.9           15.0               38%
  5 reserved slots     160          12.8           14.1               50%
  Thompson sampling     22          18.2           22.6               38%

Of these slot counts, satisfaction was highest with 1 reserved slot.
That gave the median upload a trial of 40 impressions.
One world can't show whether that's more than chance.
