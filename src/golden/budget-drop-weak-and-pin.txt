Recommendation feedback sandbox
3 worlds from seed 2, 12 days, 60 viewers, lists of 4
10 videos at the launch, then 2 uploads a day
Position bias 1, drift 0.005
A video's budget is 40 turns in the reserved slots
Weak newcomers are dropped
Video #31 is pinned first from day 11 through day 11
Figures are means over the worlds, ± one standard error.

VIEWER SATISFACTION
Satisfaction is a viewer's interest in the videos they look at, out of 100.
Taste shift is how much of their interest has moved to other topics.

  Ranker              All days  Final quarter  Taste shift
  Popularity         10.7 ±0.3      10.1 ±0.1        1% ±0
  Thompson sampling  13.4 ±1.2      15.9 ±1.0        1% ±0
  2 reserved slots   15.4 ±1.5      17.0 ±1.3        1% ±0

CONCENTRATION OF ATTENTION
Gini is 0 if all videos get the same clicks, and near 1 if one gets them all.

  Ranker             Top 4's share of clicks          Gini  Videos never shown
  Popularity                          98% ±1  0.925 ±0.002              68% ±0
  Thompson sampling                   67% ±4  0.767 ±0.015               0% ±0
  2 reserved slots                    79% ±3  0.839 ±0.008               0% ±0

GOOD VIDEOS NEVER DISCOVERED
A good video was among the 4 most appealing online on the day of its upload.
It's discovered at 15 clicks. Uploads in the final quarter aren't judged.

  Ranker             Never discovered  In all worlds
  Popularity                   71% ±6       21 of 29
  Thompson sampling            62% ±1       18 of 29
  2 reserved slots             55% ±5       16 of 29

  Best ones missed   World  Video  Appeal  Day  Impressions  Clicks
  Popularity             1    #27    63.0    9            0       0
  Popularity             2    #25    62.6    8            0       0
  Popularity             1    #21    62.2    6            0       0
  Thompson sampling      1    #27    63.0    9           36       2
  Thompson sampling      2    #18    41.4    4          147      10
  Thompson sampling      3    #11    37.6    1          154       8
  2 reserved slots       1    #27    63.0    9           40       0
  2 reserved slots       1    #21    62.2    6          120       5
  2 reserved slots       2    #16    42.4    3           28       0

DOES EARLY LUCK OUTWEIGH QUALITY?
Lucky videos were in the top 4 by clicks after the launch, but not by appeal.
Unlucky ones were in the top 4 by appeal, but not by clicks. There are as many
of each. These are their shares of the final quarter's clicks.
Worlds with no lucky videos are left out.

  Ranker             Lucky  Unlucky  Worlds where luck won
  Popularity         6% ±3    0% ±0                 2 of 2
  Thompson sampling  0% ±0    2% ±2                 0 of 2
  2 reserved slots   0% ±0    0% ±0                 0 of 2

DOES A PINNED VIDEO STAY ON TOP?
These are video #31's shares of the final quarter's lists and clicks.

  Ranker              Lists  Clicks
  Popularity         33% ±0   6% ±2
  Thompson sampling  33% ±0   4% ±1
  2 reserved slots   33% ±0   4% ±1

HOW MUCH EXPLORATION DO NEW VIDEOS NEED?
Trial is the median upload's impressions in its first 5 days.
The slots that aren't reserved go to the best click rates.

  Ranker              Trial  Satisfaction  Final quarter  Never discovered
  0 reserved slots   40 ±20     15.1 ±1.3      15.8 ±1.2            64% ±7
  1 reserved slot     33 ±3     15.9 ±1.9      16.8 ±2.1            54% ±8
  2 reserved slots    40 ±0     15.4 ±1.5      17.0 ±1.3            55% ±5
  3 reserved slots    40 ±0     15.4 ±1.8      17.5 ±1.4           60% ±11
  4 reserved slots    40 ±0     15.3 ±1.8      17.3 ±1.5            68% ±3
  Thompson sampling   38 ±5     13.4 ±1.2      15.9 ±1.0            62% ±1

Of these slot counts, satisfaction was highest with 1 reserved slot.
That gave the median upload a trial of 33 impressions.
Slot counts that weren't clearly worse: 0, 2, 3, 4.

HOW LARGE A BUDGET DO NEW VIDEOS NEED?
Each row has 2 reserved slots. Filled is the share that went to turns.

  Budget      Trial   Filled  Satisfaction  Final quarter  Never discovered
  4 turns     13 ±9    8% ±0     15.5 ±1.6      15.6 ±2.1            62% ±4
  13 turns   29 ±16   26% ±0     15.3 ±0.9      15.8 ±1.1            61% ±7
  40 turns    40 ±0   76% ±2     15.4 ±1.5      17.0 ±1.3            55% ±5
  120 turns   53 ±6  100% ±0     15.3 ±1.3      16.9 ±1.4            55% ±5
  400 turns   53 ±6  100% ±0     15.2 ±1.3      16.6 ±1.1            55% ±5
  No limit    53 ±6  100% ±0     15.2 ±1.3      16.6 ±1.1            55% ±5

Of these budgets, satisfaction was highest with 4 turns.
Budgets that weren't clearly worse: 13 turns, 40 turns, 120 turns, 400 turns, no limit.
