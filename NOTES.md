# Notes

## Open questions about the spec

SPEC.md is a short brief. These are the readings that were chosen, and each one shapes the results.

- **Who is an "eligible newcomer"?** A video in its first `--newcomer-days` days, counting the day
  of its upload. So rankers know which videos are online and since when, as well as past
  impressions and clicks.
- **What fills the slots that aren't reserved?** The best click rates, and not the most clicks. A
  newcomer can't catch up with months of clicks during a trial, so by that measure no trial could
  ever lead to a promotion.
- **What is a "good" video, and when is it "discovered"?** It's good if, on the day of its upload,
  it had enough appeal to belong in a list. It's discovered once it has one click for every four
  viewers.
- **Are lists personal?** No. The rankers are simple, and don't know who is asking.
- **Do videos wear out?** No. Appeal doesn't fade, and a viewer may click the same video on another
  day. Either kind of wear would loosen the hold of early leaders.

## Rules that must always hold

1. Rankers see only past impressions and clicks, never hidden appeal.
2. No list repeats a video.
3. No list includes a video that isn't uploaded yet.
4. No video has more clicks than impressions.
5. Reserved slots go to eligible newcomers whenever there are enough.
6. The comparison is fair and repeatable: every ranker gets the same worlds, and the same options
   give the same report.
