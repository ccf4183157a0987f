// A best or a count of tours that the browser refused to save is held in this tab. This file says
// when the tab tries again.
import ./records
import ./tally
import ./tour_store

pub type Occasion =
  // Any jump starts or lands, even a practice.
  | jump_starts
  | jump_lands
  // A tour is saved as it's started, moved on or given up.
  | whole_tour_saved
  // A tour's jump is saved, as it is twice a second in a flight.
  | latest_jump_saved

pub fn retry(occasion: Occasion) {
  // Reading many bests twice a second would make the flight stutter, so this waits until the tour's
  // own save has found room.
  if occasion == :latest_jump_saved and tour_store.has_failed { return }
  records.retry_save()
  tally.retry_save()
}
