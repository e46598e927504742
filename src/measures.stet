// What the report wants to know about one run. Unlike a ranker, this may look at hidden appeal.
import ./discovery { Discovery }
import ./history { Tally }
import ./luck { Contest }
import ./simulation { Run }
import ./stats
import ./worlds { Shape }

// A figure is none if the run doesn't define it, such as a share of no clicks.
pub data Measures {
  satisfaction: F64?,        // over all the ranked days
  final_satisfaction: F64?,  // over the final quarter
  taste_shift: F64?,
  top_share: F64?,  // of all clicks, for the most clicked videos that would fill one list
  gini: F64?,  // of clicks
  never_shown: F64?,  // as a share of all videos
  median_trial: F64?,  // in impressions, among the uploads whose trials have ended
  filled: F64?,  // the share of the reserved slots that went to turns
  pinned_lists: F64?,  // the share of the final quarter's lists that had the pinned video
  pinned_clicks: F64?,  // its share of that quarter's clicks
  lists_due_pin: Size = 0,  // on the pin's days, from its upload on
  lists_without_pin: Size = 0,  // those of them that had no room for it
  discovery: Discovery,
  contest: Contest?,  // none if no video was lucky
}

pub fn of(run: Run) -> Measures {
  tallies = run.history.videos
  clicks = tallies.map(tally => tally.clicks)
  final_clicks = run.history.clicks() - run.before_final_quarter.clicks()
  Measures {
    satisfaction: stats.mean(run.satisfaction[1..]),
    final_satisfaction: stats.mean(run.satisfaction[run.world.shape.final_quarter()..]),
    taste_shift: stats.mean(
      List.filled_by(
        run.tastes.size,
        viewer => run.tastes[viewer].shift_from(run.world.tastes[viewer]),
      )
    ),
    top_share: stats.top_share(clicks, run.rules.list_size),
    gini: stats.gini(clicks),
    never_shown: stats.share(tallies.count(tally => tally.impressions == 0), tallies.size),
    median_trial: stats.median(run.trials.map(count => F64(count))),
    filled: filled_share(run),
    pinned_lists: pinned_share(run, tally => tally.impressions, final_lists(run.world.shape)),
    pinned_clicks: pinned_share(run, tally => tally.clicks, final_clicks),
    lists_due_pin: run.lists_due_pin,
    lists_without_pin: run.lists_without_pin,
    discovery: discovery.of(run),
    contest: luck.of(run),
  }
}

fn filled_share(run: Run) -> F64? {
  :reserved(slots) = run.policy else return none
  shape = run.world.shape
  stats.share(run.turns.sum(turns => Int(turns)), slots * shape.viewers * shape.days)
}

// No list repeats a video, so each of a video's impressions is in a different one of these.
fn final_lists(shape: Shape) -> Int { shape.viewers * (shape.days + 1 - shape.final_quarter()) }

// Returns what the pinned video added to a count in the final quarter, as a share of `whole`.
fn pinned_share(run: Run, count: fn(Tally) -> Int, whole: Int) -> F64? {
  pin = try run.rules.pin

  // It may have been uploaded within that quarter.
  earlier = if run.before_final_quarter.videos.get(pin.video) is some(tally) {
    count(tally)
  } else {
    0
  }

  stats.share(count(run.history.videos[pin.video]) - earlier, whole)
}

pub fn Measures.missed_share(self) -> F64? { stats.share(@discovery.missed.size, @discovery.good) }
