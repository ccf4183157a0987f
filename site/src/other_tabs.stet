// Notices when another tab has saved the tour. This starts with the page, and nothing calls it.
import storage
import ./game
import ./tour_store
import ./touring

live watcher = storage.watch(tour_store.tour_key, on.outside_change: check())

// A tab that's frozen, or kept for the Back button, doesn't hear of saves.
task check_on_return {
  loop {
    await Window.wait_for(["focus", "pageshow", "visibilitychange"])
    check()
  }
}

// A single contest only has to know if there's a tour to continue, so it doesn't follow each jump.
// It waits until it's in view, since the tour may turn out to be damaged, and that has to be seen.
fn check() {
  if game.is_touring {
    if not tour_store.is_current() { game.fall_behind() }
  } else if Window.is_visible() and not tour_store.is_tour_current() {
    touring.catch_up()
  }
}
