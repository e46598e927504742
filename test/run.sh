#!/bin/sh
# Runs the built program at its real size.
set -e

# Prints the given field of a ranker's row, in the section whose title matches.
figure() {
  awk -F '  +' -v title="$2" -v ranker="$3" -v field="$4" \
    '$0 ~ title { inside = 1 } inside && $2 == ranker { print $field + 0; exit }' "$1"
}

# Fails unless the first number is below the second.
below() {
  awk -v a="$1" -v b="$2" 'BEGIN { exit !(a != "" && b != "" && a + 0 < b + 0) }' ||
    { echo "expected '$1' to be below '$2'" >&2; exit 1; }
}

# The runs are spread over the cores, which mustn't change the report.
"$PROGRAM" > report
"$PROGRAM" > again
cmp report again

# This is the advice that README.md shows.
tail -n 3 report > advice
cmp advice - <<'END'
Of these slot counts, satisfaction was highest with 1 reserved slot.
That gave the median upload a trial of 133 impressions.
Slot counts that weren't clearly worse: 0, 2, 3.
END

# Both kinds of exploration beat popularity, and keep luck from winning.
for ranker in "Thompson sampling" "2 reserved slots"; do
  below "$(figure report SATISFACTION Popularity 3)" "$(figure report SATISFACTION "$ranker" 3)"
  below "$(figure report CONCENTRATION "$ranker" 3)" "$(figure report CONCENTRATION Popularity 3)"
  below "$(figure report DISCOVERED "$ranker" 3)" "$(figure report DISCOVERED Popularity 3)"
  below "$(figure report LUCK "$ranker" 3)" "$(figure report LUCK "$ranker" 4)"
done
below "$(figure report LUCK Popularity 4)" "$(figure report LUCK Popularity 3)"

# Too little exploration costs satisfaction, and so does too much.
for ranker in "0 reserved slots" "8 reserved slots"; do
  below "$(figure report EXPLORATION "$ranker" 4)" "$(figure report EXPLORATION "1 reserved slot" 4)"
done

# Exploration pays without a position bias too.
"$PROGRAM" --position-bias 0 > unbiased
[ "$(figure unbiased SATISFACTION "2 reserved slots" 3)" = 32.4 ]
grep -q "^  2 reserved slots .* 0 of 8$" unbiased

# Two worlds can rule out very little. With 60 worlds from this seed, 1 slot is best.
"$PROGRAM" --worlds 2 --seed 6 > few
grep -qxF "Slot counts that weren't clearly worse: 0, 1, 2, 3, 7, 8, 9." few

# With a budget, a trial no longer follows the audience.
for viewers in 400 2000; do
  "$PROGRAM" --worlds 2 --viewers "$viewers" --budget 100 > budgeted
  [ "$(figure budgeted BUDGET "100 turns" 3)" = 100 ]
done

# The largest budget is never reached, so it only adds a line to the heading, and its own section.
"$PROGRAM" --budget 1000000000 > unreached
grep -v "^A video's budget" unreached | head -n "$(wc -l < report)" | cmp - report
grep -q "^  10,000,000,000 turns " unreached

# Dropping weak newcomers shortens the median trial.
"$PROGRAM" --drop-weak > dropped
below "$(figure dropped EXPLORATION "2 reserved slots" 3)" "$(figure report EXPLORATION "2 reserved slots" 3)"

# A pin of 0 days only adds a line to the heading, and its own section.
"$PROGRAM" --pin 7 --pin-days 0 > unpinned
sed -e '/^Video #7 is pinned/d' -e '/^DOES A PINNED/,/^HOW MUCH/{/^HOW MUCH/!d;}' unpinned | cmp - report

# Only popularity keeps an ordinary video on top once its pin has ended.
"$PROGRAM" --pin 7 > pinned
[ "$(figure pinned PINNED Popularity 3)" = 100 ]
for ranker in "Thompson sampling" "2 reserved slots"; do
  below "$(figure pinned PINNED "$ranker" 3)" "$(figure pinned PINNED Popularity 3)"
done

# The last upload is pinned on just its own day, which is one of the final quarter's 30.
"$PROGRAM" --pin 560 --pin-days 1000000000 > last
for ranker in Popularity "Thompson sampling" "2 reserved slots"; do
  [ "$(figure last PINNED "$ranker" 3)" = 3 ]
done

# Newcomers that fill every slot leave no room for a pin.
"$PROGRAM" --worlds 2 --slots 10 --pin 7 --pin-days 120 > crowded
[ "$(figure crowded PINNED Popularity 3)" = 100 ]
[ "$(figure crowded PINNED "10 reserved slots" 3)" = 0 ]
[ "$(grep -cxF "With 10 reserved slots, the pin had no room in 96,000 of 96,000 lists." crowded)" = 2 ]

# That row doesn't win by going without a pin that costs the others.
"$PROGRAM" --position-bias 4 --pin 7 --pin-days 120 > costly
grep -qxF "With 10 reserved slots, the pin had no room in 384,000 of 384,000 lists." costly
grep -q "highest with [0-9] reserved slot" costly

# A year, with a larger catalog and longer lists.
"$PROGRAM" --worlds 2 --days 365 --catalog 1000 --uploads 5 --list-size 30 > year
grep -q "satisfaction was highest with" year

# A report that can't be written isn't a success.
if [ -w /dev/full ]; then
  status=0
  "$PROGRAM" --worlds 1 --days 1 > /dev/full 2> errors || status=$?
  [ "$status" = 1 ]
  grep -q "the report was lost" errors
fi
