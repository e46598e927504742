// What the report wants to know about one run. Unlike a ranker, this may look at hidden appeal.
import ./discovery { Discovery }
import ./final_quarter
import ./luck { Contest }
import ./pins { PinResult }
import ./simulation { Run }
import ./stats

// A figure is none if the run doesn't define it, such as a share of no clicks.
pub data Measures {
  satisfaction: F64?,        // over all the ranked days
  final_satisfaction: F64?,  // over the final quarter
  taste_shift: F64?,
  top_share: F64?,     // of all clicks, for the most clicked videos that would fill one list
  gini: F64?,          // of clicks
  never_shown: F64?,   // as a share of all videos
  median_trial: F64?,  // in impressions, among the uploads whose trials have ended
  filled: F64?,        // the share of the reserved slots that went to turns
  discovery: Discovery,
  contest: Contest?,  // none if no video was lucky
  pin: PinResult?,    // none if there was no pin
}

pub fn of(run: Run) -> Measures {
  tallies = run.history.videos
  clicks = tallies.map(tally => tally.clicks)
  Measures {
    satisfaction: stats.mean(run.satisfaction[1..]),
    final_satisfaction: stats.mean(final_quarter.satisfaction(run)),
    taste_shift: stats.mean(
      List.filled_by(
        run.tastes.size,
        viewer => run.tastes[viewer].shift_from(run.world.tastes[viewer]),
      )
    ),
    top_share: stats.top_share(clicks, run.rules.list_size),
    gini: stats.gini(clicks),
    never_shown: stats.share(tallies.count(tally => tally.impressions == 0), tallies.size),
    median_trial: stats.median(run.trials.map(count => F64(count))),
    filled: filled_share(run),
    discovery: discovery.of(run),
    contest: luck.of(run),
    pin: pins.of(run),
  }
}

fn filled_share(run: Run) -> F64? {
  :reserved(slots) = run.policy else return none
  shape = run.world.shape
  stats.share(run.turns.sum(turns => Int(turns)), slots * shape.viewers * shape.days)
}

pub fn Measures.missed_share(self) -> F64? { stats.share(@discovery.missed.size, @discovery.good) }
