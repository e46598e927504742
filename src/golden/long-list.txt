Recommendation feedback sandbox
2 worlds from seed 1, 6 days, 12 viewers, lists of 25
40 videos at the launch, then 2 uploads a day
Position bias 1, drift 1
Figures are means over the worlds, ± one standard error.

VIEWER SATISFACTION
Satisfaction is a viewer's interest in the videos they look at, out of 100.
Taste shift is how much of their interest has moved to other topics.

  Ranker             All days  Final quarter  Taste shift
  Popularity         9.2 ±2.3       9.0 ±1.7       72% ±0
  Thompson sampling  5.6 ±0.6       4.1 ±0.6      74% ±11
  4 reserved slots   6.9 ±1.0       6.0 ±0.2      74% ±12

CONCENTRATION OF ATTENTION
Gini is 0 if all videos get the same clicks, and near 1 if one gets them all.

  Ranker             Top 25's share of clicks          Gini  Videos never shown
  Popularity                          100% ±0  0.930 ±0.009              23% ±0
  Thompson sampling                   100% ±0  0.891 ±0.015               0% ±0
  4 reserved slots                    100% ±0  0.887 ±0.017               0% ±0

GOOD VIDEOS NEVER DISCOVERED
A good video was among the 25 most appealing online on the day of its upload.
It's discovered at 3 clicks. Uploads in the final quarter aren't judged.

  Ranker             Never discovered  In all worlds
  Popularity                   90% ±3       54 of 60
  Thompson sampling            92% ±5       55 of 60
  4 reserved slots             90% ±3       54 of 60

  Best ones missed   World  Video  Appeal  Day  Impressions  Clicks
  Popularity             1     #8    59.2    0           78       1
  Popularity             1    #26    53.4    0            7       0
  Popularity             1    #12    43.9    0           78       0
  Thompson sampling      1     #8    59.2    0           67       2
  Thompson sampling      2     #1    56.0    0           46       0
  Thompson sampling      1    #26    53.4    0           39       0
  4 reserved slots       1     #8    59.2    0           42       0
  4 reserved slots       2     #1    56.0    0           23       0
  4 reserved slots       1    #26    53.4    0           43       0

DOES EARLY LUCK OUTWEIGH QUALITY?
Lucky videos were in the top 25 by clicks after the launch, but not by appeal.
Unlucky ones were in the top 25 by appeal, but not by clicks. There are as many
of each. These are their shares of the final quarter's clicks.

  Ranker             Lucky  Unlucky  Worlds where luck won
  Popularity         6% ±6    0% ±0                 1 of 2
  Thompson sampling  0% ±0  60% ±40                 0 of 2
  4 reserved slots   0% ±0  25% ±25                 0 of 2

HOW MUCH EXPLORATION DO NEW VIDEOS NEED?
Trial is the median upload's impressions in its first 2 days.
The slots that aren't reserved go to the best click rates.

  Ranker             Trial  Satisfaction  Final quarter  Never discovered
  0 reserved slots   15 ±3      7.7 ±2.4       7.8 ±2.4            95% ±2
  2 reserved slots   24 ±0      9.2 ±2.6      10.5 ±1.9            90% ±0
  4 reserved slots   24 ±0      6.9 ±1.0       6.0 ±0.2            90% ±3
  5 reserved slots   24 ±0      8.5 ±2.8       8.5 ±2.8            93% ±0
  7 reserved slots   24 ±0      9.1 ±2.4      10.0 ±2.1            88% ±2
  10 reserved slots  24 ±0      9.3 ±1.5       9.8 ±1.2            92% ±2
  12 reserved slots  24 ±0      8.5 ±1.6       9.3 ±1.1            90% ±0
  15 reserved slots  24 ±0      9.1 ±3.4       9.7 ±4.4            88% ±2
  17 reserved slots  24 ±0      8.9 ±2.8       9.1 ±2.6            92% ±2
  20 reserved slots  24 ±0      9.2 ±2.4       9.9 ±2.5            90% ±0
  22 reserved slots  24 ±0      6.5 ±2.1       4.7 ±1.8            93% ±3
  25 reserved slots  24 ±0      9.4 ±3.1      10.7 ±3.1            92% ±2
  Thompson sampling  13 ±2      5.6 ±0.6       4.1 ±0.6            92% ±5

Of these slot counts, satisfaction was highest with 25 reserved slots.
That gave the median upload a trial of 24 impressions.
Slot counts that weren't clearly worse: 0, 2, 4, 5, 7, 10, 12, 15, 17, 20, 22.
