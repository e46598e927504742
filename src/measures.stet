// What the report wants to know about one run. Unlike a ranker, this may look at hidden appeal.
import ./discovery { Discovery }
import ./final_quarter
import ./luck { Contest }
import ./simulation { Run }
import ./stats

// A figure is none if the run doesn't define it, such as a share of no clicks.
pub data Measures {
  satisfaction: F64?,        // over all the ranked days
  final_satisfaction: F64?,  // over the final quarter
  taste_shift: F64?,
  top_share: F64?,  // of all clicks, for the most clicked videos that would fill one list
  gini: F64?,  // of clicks
  never_shown: F64?,  // as a share of all videos
  median_trial: F64?,  // in impressions, among the uploads whose trials have ended
  filled: F64?,  // the share of the reserved slots that went to turns
  pinned_lists: F64?,  // the share of the final quarter's lists that had the pinned video
  pinned_clicks: F64?,  // its share of that quarter's clicks
  lists_due_pin: Size = 0,  // on the pin's days, from its upload on
  lists_without_pin: Size = 0,  // those of them that had no room for it
  discovery: Discovery,
  contest: Contest?,  // none if no video was lucky
}

pub fn of(run: Run) -> Measures {
  tallies = run.history.videos
  clicks = tallies.map(tally => tally.clicks)
  Measures {
    satisfaction: stats.mean(run.satisfaction[1..]),
    final_satisfaction: stats.mean(final_quarter.satisfaction(run)),
    taste_shift: stats.mean(
      List.filled_by(
        run.tastes.size,
        viewer => run.tastes[viewer].shift_from(run.world.tastes[viewer]),
      )
    ),
    top_share: stats.top_share(clicks, run.rules.list_size),
    gini: stats.gini(clicks),
    never_shown: stats.share(tallies.count(tally => tally.impressions == 0), tallies.size),
    median_trial: stats.median(run.trials.map(count => F64(count))),
    filled: filled_share(run),
    pinned_lists: pinned_share(run, counts => counts.impressions, final_quarter.all_lists(run)),
    pinned_clicks: pinned_share(run, counts => counts.clicks, final_quarter.all_clicks(run)),
    lists_due_pin: run.lists_due_pin,
    lists_without_pin: run.lists_without_pin,
    discovery: discovery.of(run),
    contest: luck.of(run),
  }
}

fn filled_share(run: Run) -> F64? {
  :reserved(slots) = run.policy else return none
  shape = run.world.shape
  stats.share(run.turns.sum(turns => Int(turns)), slots * shape.viewers * shape.days)
}

// Returns one of the pinned video's counts in the final quarter, as a share of `whole`.
fn pinned_share(run: Run, count: fn(final_quarter.Counts) -> Int, whole: Int) -> F64? {
  pin = try run.rules.pin
  stats.share(count(final_quarter.counts(run, pin.video)), whole)
}

pub fn Measures.missed_share(self) -> F64? { stats.share(@discovery.missed.size, @discovery.good) }
