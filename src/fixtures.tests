// Runs, studies and helpers that several modules' tests share.
import ./history { History }
import ./measures { Measures }
import ./rankers { Policy, Rules }
import ./simulation { Behavior, Run }
import ./study { Outcome, Plan, Study }
import ./worlds { Shape, Video }

// Runs lists of 2 for 400 viewers with fixed tastes. Each video is an appeal and a day of upload.
pub fn run_with(policy: Policy, days: Size, videos: [(F64, Size)]) -> Run {
  var world = worlds.invent(Shape { viewers: 400, catalog: 0, uploads: 0, days }, 1, 1)
  for (appeal, uploaded_on) in videos { world.videos.push(Video { appeal, topic: 0, uploaded_on }) }
  rules = Rules { list_size: 2, newcomer_days: 2 }
  simulation.run(world, policy, rules, Behavior { position_bias: 1.0, drift: 0.0 })
}

pub fn clicks_in(history: History) -> Int { history.videos.sum(tally => Int(tally.clicks)) }

// An outcome with this satisfaction in each world, and a trial of 100 impressions for each slot.
pub fn outcome_with(slots: Size, satisfaction: [F64]) -> Outcome {
  measured = measures.of(run_with(:popularity, 1, [(0.5, 0)]))
  Outcome {
    policy: :reserved(slots),
    worlds: satisfaction.map(score => Measures {
      ..measured,
      satisfaction: score,
      median_trial: 100.0 * F64(slots),
    }),
  }
}

// Two worlds with no misses, where the sweep's best isn't the number of slots that's compared.
pub fn calm_study() -> Study {
  sweep = [outcome_with(0, [0.2, 0.2]), outcome_with(1, [0.3, 0.3]), outcome_with(2, [0.4, 0.4])]
  Study {
    plan: Plan {
      worlds: 2,
      seed: 1,
      shape: Shape { viewers: 400, catalog: 2, uploads: 0, days: 1 },
      rules: Rules { list_size: 2, newcomer_days: 2 },
      behavior: Behavior { position_bias: 1.0, drift: 0.0 },
      slots: 1,
    },
    compared: [
      Outcome { ..outcome_with(0, [0.1, 0.1]), policy: :popularity },
      Outcome { ..outcome_with(0, [0.5, 0.5]), policy: :thompson },
      sweep[1],
    ],
    sweep,
  }
}

// The last paragraph of a report or one of its sections, which is where any advice is.
pub fn last_paragraph(words: Str) -> Text {
  words.split_text("\n\n").last() else panic("a text has a paragraph")
}

// True if both are none, or they only differ by rounding.
pub fn is_near(found: F64?, expected: F64?) -> Bool {
  match (found, expected) {
    (some(a), some(b)) => (a - b).abs() < 1e-9
    (none, none) => true
    else => false
  }
}

pub fn ratio(part: F64, whole: Int) -> F64? {
  if whole == 0 { none } else { part / F64(whole) }
}
