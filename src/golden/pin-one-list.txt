Recommendation feedback sandbox
1 world from seed 1, 1 day, 1 viewer, lists of 1
2 videos at the launch, then 1 upload a day
Position bias 1, drift 0.005
Video #1 is pinned first through day 1
Figures are means over the worlds, ± one standard error.

VIEWER SATISFACTION
Satisfaction is a viewer's interest in the videos they look at, out of 100.
Taste shift is how much of their interest has moved to other topics.

  Ranker             All days  Final quarter  Taste shift
  Popularity              1.6            1.6           0%
  Thompson sampling       1.6            1.6           0%
  1 reserved slot         3.4            3.4           0%

CONCENTRATION OF ATTENTION
Gini is 0 if all videos get the same clicks, and near 1 if one gets them all.

  Ranker             Top 1's share of clicks  Gini  Videos never shown
  Popularity                             n/a   n/a                 67%
  Thompson sampling                      n/a   n/a                 67%
  1 reserved slot                        n/a   n/a                 33%

GOOD VIDEOS NEVER DISCOVERED
A good video was among the 1 most appealing online on the day of its upload.
It's discovered at 1 click. Uploads in the final quarter aren't judged.

  Ranker             Never discovered  In all worlds
  Popularity                     100%         1 of 1
  Thompson sampling              100%         1 of 1
  1 reserved slot                100%         1 of 1

  Best ones missed   World  Video  Appeal  Day  Impressions  Clicks
  Popularity             1     #1    21.4    0            2       0
  Thompson sampling      1     #1    21.4    0            2       0
  1 reserved slot        1     #1    21.4    0            1       0

DOES EARLY LUCK OUTWEIGH QUALITY?
Lucky videos were in the top 1 by clicks after the launch, but not by appeal.
Unlucky ones were in the top 1 by appeal, but not by clicks. There are as many
of each. These are their shares of the final quarter's clicks.
Worlds with no lucky videos are left out.

  Ranker             Lucky  Unlucky  Worlds where luck won
  Popularity           n/a      n/a                    n/a
  Thompson sampling    n/a      n/a                    n/a
  1 reserved slot      n/a      n/a                    n/a

DOES A PINNED VIDEO STAY ON TOP?
These are video #1's shares of the final quarter's lists and clicks.

  Ranker             Lists  Clicks
  Popularity          100%     n/a
  Thompson sampling   100%     n/a
  1 reserved slot       0%     n/a

With 1 reserved slot, the pin had no room in 1 of 1 list.

HOW MUCH EXPLORATION DO NEW VIDEOS NEED?
Trial is the median upload's impressions in its first 14 days.
The slots that aren't reserved go to the best click rates.

  Ranker             Trial  Satisfaction  Final quarter  Never discovered
  0 reserved slots     n/a           1.6            1.6              100%
  1 reserved slot      n/a           3.4            3.4              100%
  Thompson sampling    n/a           1.6            1.6              100%

With 1 reserved slot, the pin had no room in 1 of 1 list.
That row is left out of this advice.
Of these slot counts, satisfaction was highest with 0 reserved slots.
One world can't show whether that's more than chance.
