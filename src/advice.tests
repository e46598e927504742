import ./fixtures { calm_study, outcome_with }
import ./pins { PinResult }
import ./rankers { Policy }

fn policies(outcomes: [Outcome]) -> List<Policy> { outcomes.map(outcome => outcome.policy) }

// Returns a study that compares the sweep's second outcome with rankers of this satisfaction.
fn study_with(sweep: [Outcome], popularity: [F64], thompson: [F64]) -> Study {
  compared: List<Outcome> = [
    Outcome { ..outcome_with(0, popularity), policy: :popularity },
    Outcome { ..outcome_with(0, thompson), policy: :thompson },
    sweep[1],
  ]
  Study { ..calm_study(), compared, sweep }
}

test "the winner has the highest mean, and a tie goes to the earlier outcome" {
  expect find_best([0.1, 0.3, 0.3, 0.2].map(score => outcome_with(0, [score, score]))) == 1
  expect find_best([]) is none
}

test "an outcome that's behind in every world is clearly worse, and an uneven one is a close call" {
  behind = outcome_with(0, [0.20, 0.30, 0.40])
  winner = outcome_with(1, [0.31, 0.40, 0.51])
  uneven = outcome_with(2, [0.32, 0.37, 0.51])
  expect judge([behind, winner, uneven]) == Verdict { winner, close_calls: [uneven] }
  expect judge([behind, uneven, winner]) == Verdict { winner, close_calls: [uneven] }
  expect judge([behind, winner]) == Verdict { winner, close_calls: [] }
}

test "one world has a winner, but can't show what's clearly worse" {
  winner = outcome_with(1, [0.9])
  expect judge([outcome_with(0, [0.1]), winner]) == Verdict { winner, close_calls: none }
}

// Scores in quarters, whose sums are exact, so that ties are common.
type Quarters = Int where 0 <= it <= 4

test "the best slot count wins, and just those rankers that beat it are higher still" (
  quarters: [[Quarters; 2]; 5],
) {
  scores = quarters.map(pair => pair.map(score => F64(score) / 4.0))
  sweep = List.filled_by(3, slots => outcome_with(slots, scores[slots]))
  advised = on_slots(study_with(sweep, popularity: scores[3], thompson: scores[4]))

  totals = quarters.map(pair => pair[0] + pair[1])
  highest = max(totals[0], max(totals[1], totals[2]))
  slots = totals.find(highest) else panic("the highest is one of them")
  expect advised.verdict.winner == sweep[slots]
  expect policies(advised.higher_still).has(:popularity) == (totals[3] > highest)
  expect policies(advised.higher_still).has(:thompson) == (totals[4] > highest)
}

// Each step is 0.3 billionths of a point out of 100, so three of them are a tie and four aren't.
type Steps = Int where 0 <= it <= 10

// Both worlds go up alike, so Student's t alone would call any gap clear.
fn raised_by(steps: Steps) -> List<F64> {
  [0.2, 0.3].map(score => score + F64(steps) * 0.3e-9 / 100.0)
}

test "the advice tells outcomes apart just where they're more than a billionth apart" (
  steps: [Steps; 4],
  popularity: Steps,
  thompson: Steps,
) {
  sweep = List.filled_by(4, at => outcome_with(at, raised_by(steps[at])))
  budgets = List.filled_by(4, at => Outcome { ..sweep[at], budget: at + 2 })
  drawn = Study { ..study_with(sweep, raised_by(popularity), raised_by(thompson)), budgets }

  highest = max(max(steps[0], steps[1]), max(steps[2], steps[3]))
  best = [0, 1, 2, 3].filter(at => steps[at] >= highest - 3)[0]
  close = [0, 1, 2, 3].filter(at => at != best and steps[at] >= steps[best] - 3)

  advised = on_slots(drawn)
  expect advised.verdict == Verdict { winner: sweep[best], close_calls: close.map(at => sweep[at]) }
  expect policies(advised.higher_still).has(:popularity) == (popularity > highest + 3)
  expect policies(advised.higher_still).has(:thompson) == (thompson > highest + 3)
  expect on_budgets(drawn)
    == Verdict { winner: budgets[best], close_calls: close.map(at => budgets[at]) }
}

test "an outcome that went without the pin in any world has no part in the advice" {
  var crowded = outcome_with(1, [0.9, 0.9])
  crowded.worlds[each(0, 1)].pin = PinResult {
    list_share: none,
    click_share: none,
    lists_due: 400,
    lists_without: 1,
  }

  winner = outcome_with(0, [0.2, 0.2])
  compared = study_with([winner, crowded], popularity: [0.1, 0.1], thompson: [0.5, 0.5])
  advised = on_slots(compared)
  expect advised.left_out == [crowded]
  expect advised.verdict == Verdict { winner, close_calls: [] }
  expect policies(advised.higher_still) == [:thompson]
  expect on_budgets(Study { ..compared, budgets: [winner, crowded] }) is none
}
