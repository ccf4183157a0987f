// Where the player has got to in a tour, and the two texts that it's saved as. One has the jumps
// that they've moved on from. The other has just the latest, so that there's little to write in
// midair.
import json { Json }
import ./aim { Aim }
import ./rules/flight { tick }
import ./rules/hill { HillNumber }
import ./rules/jump { Jump }
import ./rules/moves { Moves }
import ./rules/tour { Tour }

// A jump as far as it has gone, with what its next tick depends on. `owed` is a Playback's.
pub data Attempt { moves: Moves, pointer: Aim, wants_spring: Bool, owed: F64 }
  where 0.0 <= owed < tick

pub Attempt is Json

// `id` tells this tour from another on the same hills. `latest` is the current round's jump, from
// when it starts until the player moves on from its results.
pub type Progress {
  pub readonly id: Text,
  pub readonly tour: Tour,
  pub readonly latest: Attempt? = none,
  pub readonly is_at_table: Bool = false,
  earlier: List<Moves> = [],
}

pub fn Progress.new(id: Str, number: HillNumber) -> Progress { Progress { id, tour: Tour(number) } }

// Keeps the place in the current round's jump, and counts it if it has landed. Returns false if the
// round already has its jump, or this one isn't flown in its conditions.
pub fn Progress.note(edit self, attempt: Attempt, flown: Jump) -> Bool {
  spec before = old @tour.current_round()
  claim result == (not before.is_over() and flown.conditions == before.conditions)
  claim if not result { identical(self, old self) }
  claim if flown.outcome is none { identical(@tour, old @tour) }
  claim if result and flown.outcome is not none {
    identical(@tour.current_round().jumps, before.jumps + [flown])
  }

  held = @tour.current_round()
  if held.is_over() or flown.conditions != held.conditions { return false }
  @latest = attempt
  flown.outcome is none or @tour.record(flown)
}

// Goes from a round's results or the tour's table to whatever comes next.
pub fn Progress.move_on(edit self) {
  if not @tour.current_round().is_over() { return }
  if @latest.take() is some(landed) { @earlier.push(landed.moves) }
  @is_at_table = @tour.is_over() or (@tour.current_contest().is_over() and not @is_at_table)
  if not @is_at_table { @tour.begin_next_round() }
}

// The current round's jump so far, or the one that it ended with.
pub fn Progress.jump(self) -> Jump? {
  held = @tour.current_round()
  if held.is_over() { held.jumps.last() } else { (try @latest).moves.replay(held.conditions) }
}

data SavedTour { id: Text, number: HillNumber, is_at_table: Bool, jumps: List<Moves> }
SavedTour is Json { is_saved = true }

// `index` is how many jumps came before it. `stamp` is new at each save, so that other tabs can
// tell that it's being flown, even while it stands still.
data SavedJump { tour_id: Text, index: Size, stamp: Text, attempt: Attempt }
SavedJump is Json { is_saved = true }

pub fn Progress.tour_text(self) -> Text {
  json.encode(SavedTour {
    id: @id,
    number: @tour.number,
    is_at_table: @is_at_table,
    jumps: @earlier,
  })
}

pub fn Progress.jump_text(self, stamp: Str) -> Text? {
  json.encode(SavedJump { tour_id: @id, index: @earlier.size, stamp, attempt: try @latest })
}

// Flies the saved jumps again, so a tour that's read has kept every rule. Gives none if it's
// damaged.
pub fn Progress.read(tour_text: Str, jump_text: Str?) -> Progress? {
  saved = try json.try_decode<SavedTour>(tour_text)
  var found = Progress(saved.id, saved.number)
  if not found.repeat_all(saved.jumps) { return none }
  if not saved.is_at_table { found.move_on() }
  if found.is_at_table != saved.is_at_table { return none }
  last = try json.try_decode<SavedJump>(jump_text else return found)

  // The tour's text is written first, so the jump's may be left over from before.
  if last.tour_id != saved.id or last.index < saved.jumps.size { return found }
  if last.index == saved.jumps.size and found.repeat(last.attempt) { found } else { none }
}

fn Progress.repeat_all(edit self, jumps: [Moves]) -> Bool {
  for made in jumps {
    if not @repeat_earlier(made) { return false }
  }

  true
}

// Flies a jump that the player has moved on from, which has to have landed.
fn Progress.repeat_earlier(edit self, made: Moves) -> Bool {
  claim @id == old @id and @tour.number == old @tour.number

  if @is_at_table { @move_on() }
  attempt = Attempt { moves: made, pointer: aim.takeoff, wants_spring: false, owed: 0.0 }
  if made.points is none or not @repeat(attempt) { return false }
  @move_on()
  true
}

fn Progress.repeat(edit self, attempt: Attempt) -> Bool {
  flown = attempt.moves.replay(@tour.current_round().conditions) else return false
  @note(attempt, flown)
}
