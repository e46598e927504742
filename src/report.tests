import ./fixtures

expect summary([0.1, 0.3], :score) == "20.0 ±10.0"
expect summary([0.1, 0.3], :percent) == "20% ±10"
expect summary([0.25], :percent) == "25%"
expect summary([], :score) == "n/a"

// A trial with this satisfaction in each world.
fn trial_with(slots: Size, satisfaction: [F64]) -> Trial {
  measured = measures.of(fixtures.run_with(:popularity, 1, [(0.5, 0)]))
  Trial {
    policy: :reserved(slots),
    worlds: satisfaction.map(score => Measures {
      ..measured,
      satisfaction: score,
      newcomer_impressions: 100.0 * F64(slots),
    }),
  }
}

test "the advice names the best number of slots, and those that are too close to call" {
  sweep = [
    trial_with(0, [0.20, 0.30, 0.40]),
    trial_with(1, [0.31, 0.40, 0.51]),
    trial_with(2, [0.32, 0.37, 0.51]),
  ]
  expect advice(sweep) == """
    Apart from Thompson sampling, satisfaction was highest with 1 reserved slot.
    That gave the median upload a trial of 100 impressions.
    Slot counts that weren't clearly worse: 2.

    """
  expect not advice(sweep[..2]).contains("clearly")
}
