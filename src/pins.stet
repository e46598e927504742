// Does a pinned video stay on top, and did it get all of its pin?
import ./final_quarter
import ./simulation { Run }
import ./stats

pub data PinResult {
  list_share: F64?,     // of the final quarter's lists, for those that had the video
  click_share: F64?,    // of that quarter's clicks
  lists_due: Size,      // on the pin's days, from its upload on
  lists_without: Size,  // those of them that had no room for it
}

// Returns none if the run has no pin. One of 0 days is measured like any other.
pub fn of(run: Run) -> PinResult? {
  pin = try run.rules.pin
  counts = final_quarter.counts(run, pin.video)
  PinResult {
    // No list repeats a video, so each of its impressions is in a different list.
    list_share: stats.share(counts.impressions, final_quarter.all_lists(run)),
    click_share: stats.share(counts.clicks, final_quarter.all_clicks(run)),
    lists_due: run.lists_due_pin,
    lists_without: run.lists_without_pin,
  }
}
