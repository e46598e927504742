Recommendation feedback sandbox
1 world from seed 1, 8 days, 40 viewers, lists of 5
4,000 videos at the launch, then 200 uploads a day
Position bias 1, drift 0.005
Figures are means over the worlds, ± one standard error.

VIEWER SATISFACTION
Satisfaction is a viewer's interest in the videos they look at, out of 100.
Taste shift is how much of their interest has moved to other topics.

  Ranker             All days  Final quarter  Taste shift
  Popularity             11.5           11.7           1%
  Thompson sampling       8.7            8.4           1%
  1 reserved slot        19.2           20.8           1%

CONCENTRATION OF ATTENTION
Gini is 0 if all videos get the same clicks, and near 1 if one gets them all.

  Ranker             Top 5's share of clicks   Gini  Videos never shown
  Popularity                            100%  0.999                 97%
  Thompson sampling                      10%  0.988                 73%
  1 reserved slot                        91%  0.999                 91%

GOOD VIDEOS NEVER DISCOVERED
A good video was among the 5 most appealing online on the day of its upload.
It's discovered at 10 clicks. Uploads in the final quarter aren't judged.

  Ranker             Never discovered  In all worlds
  Popularity                     100%         6 of 6
  Thompson sampling              100%         6 of 6
  1 reserved slot                100%         6 of 6

  Best ones missed   World  Video  Appeal  Day  Impressions  Clicks
  Popularity             1  #1772    91.5    0            0       0
  Popularity             1   #274    90.8    0            0       0
  Popularity             1   #101    90.0    0            0       0
  Thompson sampling      1  #1772    91.5    0            1       1
  Thompson sampling      1   #274    90.8    0            0       0
  Thompson sampling      1   #101    90.0    0            1       1
  1 reserved slot        1  #1772    91.5    0            0       0
  1 reserved slot        1   #274    90.8    0            0       0
  1 reserved slot        1   #101    90.0    0            0       0

DOES EARLY LUCK OUTWEIGH QUALITY?
Lucky videos were in the top 5 by clicks after the launch, but not by appeal.
Unlucky ones were in the top 5 by appeal, but not by clicks. There are as many
of each. These are their shares of the final quarter's clicks.

  Ranker             Lucky  Unlucky  Worlds where luck won
  Popularity          100%       0%                 1 of 1
  Thompson sampling     0%       5%                 0 of 1
  1 reserved slot       0%       0%                 0 of 1

HOW MUCH EXPLORATION DO NEW VIDEOS NEED?
Trial is the median upload's impressions in its first 14 days.
The slots that aren't reserved go to the best click rates.

  Ranker             Trial  Satisfaction  Final quarter  Never discovered
  0 reserved slots     n/a          15.8           20.7              100%
  1 reserved slot      n/a          19.2           20.8              100%
  2 reserved slots     n/a          17.1           21.6              100%
  3 reserved slots     n/a          14.5           16.7              100%
  4 reserved slots     n/a          12.4           17.9              100%
  5 reserved slots     n/a           8.6            8.1              100%
  Thompson sampling    n/a           8.7            8.4              100%

Of these slot counts, satisfaction was highest with 1 reserved slot.
One world can't show whether that's more than chance.
