// Runs each ranker in each world.
import parallel
import ./measures { Measures }
import ./rankers { Policy, Rules }
import ./simulation { Behavior }
import ./worlds { Shape }

pub data Plan {
  worlds: Size,
  seed: Int,
  shape: Shape,
  rules: Rules,
  behavior: Behavior,
  slots: Size,  // for the reserved-slots ranker
}

// One ranker's measures in each world.
pub data Trial { policy: Policy, worlds: List<Measures> }

pub data Study { plan: Plan, compared: List<Trial> }

pub fn run(plan: Plan) -> Study {
  compared = [Policy.popularity, Policy.thompson, Policy.reserved(plan.slots)]
  Study { plan, compared: parallel.map(compared, policy => run_trial(plan, policy)) }
}

fn run_trial(plan: Plan, policy: Policy) -> Trial {
  results = parallel.filled_by(plan.worlds, index => {
    world = worlds.invent(plan.shape, plan.seed, index + 1)
    measures.of(simulation.run(world, policy, plan.rules, plan.behavior))
  })

  Trial { policy, worlds: results }
}
