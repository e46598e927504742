// Runs each ranker in each world, and likewise each slot count and budget that's compared.
import parallel
import ./measures { Measures }
import ./rankers { Policy, Rules }
import ./simulation { Behavior }
import ./worlds { Shape }

pub data Plan {
  worlds: Size,
  seed: Int,
  shape: Shape,
  rules: Rules,
  behavior: Behavior,
  slots: Size,  // for the reserved-slots ranker
}

// Returns a video's day of upload, which is the same in all of the plan's worlds. The command line
// and the report have to ask here, because package.stet keeps them from calling worlds.stet, which
// knows every appeal.
pub fn Plan.upload_day(self, video: Int) -> Int { @shape.upload_day(video) }

fn Plan.with_budget(self, budget: Size?) -> Plan {
  Plan { ..self, rules: Rules { ..@rules, budget } }
}

// One ranker's measures in each world.
pub data Outcome { policy: Policy, budget: Size? = none, worlds: List<Measures> }

// Returns a figure from each world that defines it.
pub fn Outcome.figures(self, figure: fn(Measures) -> F64?) -> List<F64> {
  @worlds.filter_map(figure)
}

// True if no list in any world went without the pin.
pub fn Outcome.had_room_for_pin(self) -> Bool {
  @worlds.all(world => world.pin is not some(pin) or pin.lists_without == 0)
}

pub data Study {
  plan: Plan,
  compared: List<Outcome>,      // popularity, Thompson sampling and the plan's reserved slots
  sweep: List<Outcome>,         // from no reserved slots to all of them
  budgets: List<Outcome> = [],  // from the smallest to no limit, if the plan has a budget
}

// True if an outcome has each of the plan's worlds, played by the plan's rules and its own policy.
spec fn is_fair(outcome: Outcome, plan: Plan) -> Bool {
  outcome.budget == plan.rules.budget
    and outcome.worlds.size == plan.worlds
    and every index, measured in outcome.worlds {
      world = worlds.invent(plan.shape, plan.seed, index + 1)
      identical(
        measured,
        measures.of(simulation.run(world, outcome.policy, plan.rules, plan.behavior)),
      )
    }
}

pub fn run(plan: Plan) -> Study {
  claim every outcome in result.compared { is_fair(outcome, plan) }
  claim every outcome in result.sweep { is_fair(outcome, plan) }
  claim result.compared.map(outcome => outcome.policy)
    == [:popularity, :thompson, :reserved(plan.slots)]
  claim identical(result.plan, plan)

  // Only the budget changes from one of these to the next.
  claim every outcome in result.budgets {
    outcome.policy == :reserved(plan.slots) and is_fair(outcome, plan.with_budget(outcome.budget))
  }

  claim result.budgets.map(outcome => outcome.budget) == budgets_to_try(plan.rules.budget)

  var compared =
    parallel.map([Policy.popularity, Policy.thompson], policy => run_ranker(plan, policy))
  sweep = parallel.map(
    slots_to_try(plan.rules.list_size, plan.slots),
    slots => run_ranker(plan, :reserved(slots)),
  )
  prove sweep.count(outcome => outcome.policy == :reserved(plan.slots)) == 1
  compared.append(sweep.filter(outcome => outcome.policy == :reserved(plan.slots)))
  Study { plan, compared, sweep, budgets: run_budgets(plan) }
}

fn run_budgets(plan: Plan) -> List<Outcome> {
  claim every outcome in result {
    outcome.policy == :reserved(plan.slots) and is_fair(outcome, plan.with_budget(outcome.budget))
  }

  claim result.map(outcome => outcome.budget) == budgets_to_try(plan.rules.budget)

  parallel.map(
    budgets_to_try(plan.rules.budget),
    budget => run_ranker(plan.with_budget(budget), :reserved(plan.slots)),
  )
}

// Each tenth of the list, which keeps the sweep short for a long list, and the chosen number.
fn slots_to_try(list_size: Size, chosen: Size) -> List<Size> {
  claim result.count_of(chosen) == 1

  var slots: List<Size> = [chosen]
  for tenths in 0..=10 { slots.push_unique(list_size * tenths / 10) }
  slots.sorted()
}

// From a tenth of the chosen budget to ten times it, and then no limit. If none was chosen, there's
// nothing to compare.
fn budgets_to_try(chosen: Size?) -> List<Size?> {
  n = chosen else return []
  var budgets = List<Size?>()
  for budget in [n / 10, n / 3, n, 3 * n, 10 * n] { budgets.push_unique(budget) }
  budgets.push(none)
  budgets
}

fn run_ranker(plan: Plan, policy: Policy) -> Outcome {
  claim result.policy == policy and is_fair(result, plan)

  results = parallel.filled_by(plan.worlds, index => {
    world = worlds.invent(plan.shape, plan.seed, index + 1)
    measures.of(simulation.run(world, policy, plan.rules, plan.behavior))
  })

  Outcome { policy, budget: plan.rules.budget, worlds: results }
}
