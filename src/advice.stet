// Decides what a study advises: which outcomes count, which of them wins, and which others can't be
// ruled out. It all goes by satisfaction over all days. The wording is in report.stet.
import ./stats
import ./study { Outcome, Study }

// A billionth of a point out of 100. Rounding alone can put equal means a little apart.
const tie_margin = 1e-9 / 100.0

pub data Verdict {
  // The first outcome that ties with the highest.
  winner: Outcome,
  // The others that weren't clearly worse. With one world that can't be judged, and this is none.
  close_calls: List<Outcome>?,
}

pub data SlotAdvice {
  left_out: List<Outcome>,      // the slot counts that didn't always have room for the pin
  verdict: Verdict,             // on the rest of them
  higher_still: List<Outcome>,  // the rankers that beat all of the rest
}

// An outcome that went without some of the pin can't be compared with those that had all of it.
pub fn on_slots(study: Study) -> SlotAdvice {
  // This is never empty, since the outcome with 0 reserved slots always has room.
  counted = study.sweep.filter(outcome => outcome.had_room_for_pin())
  SlotAdvice {
    left_out: study.sweep.filter(outcome => not outcome.had_room_for_pin()),
    verdict: judge(counted),
    higher_still: study.compared.filter(
      ranker => ranker.had_room_for_pin() and counted.all(outcome => beats(ranker, outcome))
    ),
  }
}

// The study has to have budgets. There's no verdict unless all of them had room for the pin.
pub fn on_budgets(study: Study) -> Verdict? {
  if study.budgets.all(outcome => outcome.had_room_for_pin()) { judge(study.budgets) } else { none }
}

fn judge(outcomes: [Outcome]) -> Verdict {
  best = find_best(outcomes) else panic("there are outcomes to judge")
  winner = outcomes[best]
  if winner.worlds.size == 1 { return Verdict { winner, close_calls: none } }

  var close_calls = List<Outcome>()
  for index, outcome in outcomes {
    if index != best and not is_clearly_worse(outcome, winner) { close_calls.push(outcome) }
  }

  Verdict { winner, close_calls }
}

// Returns the position of the first outcome that ties with the highest.
fn find_best(outcomes: [Outcome]) -> Size? {
  outcomes.find_where(outcome => not outcomes.any(other => beats(other, outcome)))
}

// Student's t alone would call even a rounding error clear, if it were the same in every world.
fn is_clearly_worse(outcome: Outcome, winner: Outcome) -> Bool {
  beats(winner, outcome) and stats.is_clearly_above(satisfaction(winner), satisfaction(outcome))
}

// True if an outcome's mean satisfaction is above another's, and doesn't tie with it.
fn beats(outcome: Outcome, other: Outcome) -> Bool {
  mean_satisfaction(outcome) - mean_satisfaction(other) > tie_margin
}

fn mean_satisfaction(outcome: Outcome) -> F64 {
  stats.mean(satisfaction(outcome)) else panic("every run has ranked days")
}

fn satisfaction(outcome: Outcome) -> List<F64> { outcome.figures(world => world.satisfaction) }
