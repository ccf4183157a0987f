// The player's one tour, which is kept whether or not it's on the screen, and saved at each change.
// A change is refused, and returns false, if another tab has saved since this one caught up.
import page
import widgets/toasts
import ./progress { Attempt, Progress }
import ./rules/hill { HillNumber }
import ./rules/jump { Jump }
import ./tally
import ./tour_store { Texts }
import ./unsaved

pub var kept: Progress? = none

// This is long, and doesn't change during a jump, so it's only encoded between them.
var tour_text: Text? = none

pub live is_unfinished = @kept is some(it) and not it.tour.is_over()

pub fn catch_up() {
  if tour_store.is_current() { return }
  texts = tour_store.load()
  @tour_text = texts.tour
  @kept = if texts.tour is some(text) { Progress.read(text, texts.jump) } else { none }
  if @kept is none and texts.tour is not none {
    tour_store.set_aside()
    toasts.show(
      "Your saved tour couldn't be read, and has been set aside.",
      kind: :warning,
      duration: 10s,
    )
  }

  // The page may have gone between saving the last jump and saving the count.
  count_if_finished()
}

// An unfinished tour has to be given up first.
pub fn start(number: HillNumber) -> Bool {
  if not tour_store.is_current() { return false }
  if @is_unfinished { panic("an unfinished tour is never replaced") }
  @kept = Progress(page.uuid(), number)
  save_whole_tour()
  true
}

pub fn give_up() -> Bool {
  if not tour_store.is_current() { return false }
  @kept = none
  save_whole_tour()
  true
}

// Saves a jump that's still under way.
pub fn save_place(attempt: Attempt, flown: Jump) -> Bool {
  require flown.outcome is none

  note(attempt, flown)
}

// Counts and saves a jump that has landed, and counts the tour too if that was its last.
pub fn record(attempt: Attempt, flown: Jump) -> Bool {
  if not note(attempt, flown) { return false }
  count_if_finished()
  true
}

fn note(attempt: Attempt, flown: Jump) -> Bool {
  if not tour_store.is_current() { return false }
  if not (edit @kept is some(it) and it.note(attempt, flown)) {
    panic("the player jumps once a round, in its conditions")
  }

  save_latest_jump()
  true
}

fn count_if_finished() {
  if @kept is some(it) and it.tour.is_over() { tally.count(it.id, it.tour.is_won()) }
}

pub fn move_on() -> Bool {
  if not tour_store.is_current() { return false }
  if edit @kept is some(it) { it.move_on() }
  save_whole_tour()
  true
}

fn save_whole_tour() {
  @tour_text = @kept?.tour_text()
  tour_store.save(texts_to_save())
  unsaved.retry(:whole_tour_saved)
}

// The rest of the tour isn't encoded again, and is written only if its own save failed.
fn save_latest_jump() {
  tour_store.save(texts_to_save())
  unsaved.retry(:latest_jump_saved)
}

fn texts_to_save() -> Texts {
  Texts { tour: @tour_text, jump: @kept?.jump_text(page.uuid()) }
}
