// The player's one tour, which is kept whether or not it's on the screen.
import page
import ./progress { Attempt, Progress }
import ./rules/hill { HillNumber }
import ./rules/jump { Jump }

pub var kept: Progress? = none

pub live is_unfinished = @kept is some(it) and not it.tour.is_over()

pub fn start(number: HillNumber) { @kept = Progress(page.uuid(), number) }

// Keeps the place in a jump, and counts it if it has landed.
pub fn note(attempt: Attempt, flown: Jump) {
  if not (edit @kept is some(it) and it.note(attempt, flown)) {
    panic("the player jumps once a round, in its conditions")
  }
}

pub fn move_on() {
  if edit @kept is some(it) { it.move_on() }
}
