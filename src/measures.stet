// What the report wants to know about one run. Unlike a ranker, this may look at hidden appeal.
import ./simulation { Run }
import ./stats

// A figure is none if the run doesn't define it, such as a share of no clicks.
pub data Measures {
  satisfaction: F64?,        // over all the ranked days
  final_satisfaction: F64?,  // over the final quarter
  taste_shift: F64?,
}

pub fn of(run: Run) -> Measures {
  Measures {
    satisfaction: stats.mean(run.satisfaction[1..]),
    final_satisfaction: stats.mean(run.satisfaction[run.world.shape.final_quarter()..]),
    taste_shift: stats.mean(
      List.filled_by(
        run.tastes.size,
        viewer => run.tastes[viewer].shift_from(run.world.tastes[viewer]),
      )
    ),
  }
}
