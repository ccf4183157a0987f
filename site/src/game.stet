// The state of the page: the contest or the tour, which screen is up, and the jump that's being
// shown.
import router
import widgets/toasts
import ./controls
import ./playback { Playback }
import ./progress { Attempt }
import ./records
import ./rules/contest { Contest }
import ./rules/flight { Control }
import ./rules/hill { Hill, HillNumber, last_hill_number, read_hill_number }
import ./rules/jump { Jump }
import ./rules/jury
import ./rules/moves { Moves }
import ./touring
import ./unsaved

// A tab is `behind` from when another one saves the tour that it shows, until it has caught up.
pub type Phase = briefing | jumping | results | tour_table | behind

// How long the trial jumper glides on before the replay starts again, in seconds.
const replay_gap = 3.0

const resume_seconds = 1.5

// A tour's jump is saved this often, in case the page goes without warning.
const seconds_between_saves = 0.5

pub var single = Contest(Hill.numbered(hill_in_address() else 1))
pub var is_touring = false

// The tour, if that's what is on the screen.
pub live tour = if @is_touring { touring.kept?.tour } else { none }

pub live competition = if @tour is some(it) { it.current_contest() } else { @single }
pub var phase = Phase.briefing

// A practice jump has a coach, and isn't recorded.
pub var is_practice = false

// This is the player's jump while they're jumping, and otherwise a replay of the jury's trial.
pub var shown = trial_replay()

pub var is_new_best = false
pub var is_paused = false

// After a pause the jump waits so many seconds more, while the hand finds its place again.
pub var resumes_in = 0.0

// A press is kept until a tick has used it, since a frame in slow motion may have no tick.
var wants_spring = false

// What the player has done so far in this jump.
var moves = Moves()
var seconds_unsaved = 0.0

pub live conditions = @competition.current_round().conditions
pub live lead_in_reach = @competition.lead_in_reach()
pub live tour_target = @tour?.target()
pub live shows_hill = @phase is :briefing | :jumping
pub live is_flying = @phase == :jumping and not @shown.has_landed()

// What's on the screen is flown from the round's gate, in its wind.
tested claim @shown.jump.conditions == @conditions

// The round has the player's jump just from when one that counts has landed, with the marks shown.
tested claim match @phase {
  :jumping if not @is_practice =>
    @competition.current_round().outcome_of(:you) == @shown.jump.outcome
  :briefing | :jumping => not @competition.current_round().is_over()
  :results | :tour_table => @competition.current_round().is_over()
  :behind => @is_touring
}

pub fn fall_behind() {
  @is_paused = false
  @phase = :behind
}

fn hill_in_address() -> HillNumber? { read_hill_number(try router.query("hill")) }

fn trial_replay() -> Playback { Playback.from_lip(@competition.current_round().conditions) }

pub fn start_jump(as_practice: Bool = false) {
  unsaved.retry(:jump_starts)
  @is_practice = as_practice
  @is_new_best = false
  controls.reset()
  @shown = Playback(@conditions)
  @wants_spring = false
  @moves = Moves()
  @phase = :jumping
  save_jump(@shown.jump)
}

pub fn show_results() { @phase = :results }

// Goes from a round's results, or from the tour's table, to whatever comes next.
pub fn move_on() {
  if @is_touring {
    if touring.move_on() { show_tour() } else { fall_behind() }
  } else {
    @single.begin_next_round()
    show_briefing()
  }
}

// The hill goes in the address, so that a link gives a friend the same contest.
pub fn start_contest(number: HillNumber) {
  @single = Contest(Hill.numbered(number))
  @is_touring = false
  router.replace("?hill={number}")
  show_briefing()
}

pub fn start_on_another_hill() {
  start_contest(
    (@competition.hill.number + Random.below(last_hill_number - 1)) % last_hill_number + 1
  )
}

// Opens the tour as it was last saved, by this tab or another.
pub fn continue_tour() {
  number = @competition.hill.number
  touring.catch_up()
  if touring.kept is not none { return show_tour() }
  toasts.show("That tour is no longer saved.")
  start_contest(number)
}

// Opens the tour where it was left.
pub fn show_tour() {
  kept = touring.kept else return
  @is_touring = true
  router.replace("?tour={kept.tour.number}")
  show_briefing()
  flown = kept.jump() else return
  @shown = Playback.resumed(flown, kept.latest?.owed else 0.0)
  @is_practice = false
  if flown.outcome is none and kept.latest is some(left) {
    controls.restore(left.pointer)
    (@moves, @wants_spring) = (left.moves, left.wants_spring)
    (@phase, @is_paused, @is_new_best) = (:jumping, true, false)
  } else {
    @phase = if kept.is_at_table { :tour_table } else { :results }
  }
}

pub fn leave_tour() {
  start_contest(@competition.hill.number)
  touring.catch_up()
}

pub fn show_briefing() {
  @shown = trial_replay()
  @is_paused = false
  @resumes_in = 0.0
  @phase = :briefing
}

pub fn pause() {
  if @is_paused or not @is_flying { return }
  @is_paused = true
  save_jump(@shown.jump)
}

pub fn resume() {
  @is_paused = false
  @resumes_in = resume_seconds
  save_jump(@shown.jump)
}

pub fn spring() { @wants_spring = @resumes_in == 0.0 }

pub fn advance(seconds: F64) {
  match @phase {
    :briefing => replay_trial(seconds)
    :jumping if @is_paused => return
    :jumping => {
      controls.apply_keys(seconds, @shown.is_landing())
      if @resumes_in > 0.0 { @resumes_in = max(0.0, @resumes_in - seconds) } else { fly(seconds) }
      @seconds_unsaved += seconds
      if @seconds_unsaved >= seconds_between_saves and @is_flying { save_jump(@shown.jump) }
    }
    :results | :tour_table | :behind => return
  }
}

fn replay_trial(seconds: F64) {
  given = @conditions
  @shown.play(seconds, motion => jury.trial_pilot.control(motion, given))
  if @shown.since_landing > replay_gap { @shown = trial_replay() }
}

fn fly(seconds: F64) {
  control = Control { ..controls.pointer.pose(), springs: @wants_spring }
  ticks_before = @shown.jump.past.size
  @shown.play(seconds, _ => control)
  if @shown.jump.past.size == ticks_before { return }
  @moves.add(control, @shown.jump.past.size - ticks_before, @shown.jump)
  @wants_spring = false
  if not @shown.has_landed() { return }

  // This comes first, so that the jump is held against any best that another tab has saved.
  unsaved.retry(:jump_lands)
  if not @is_practice { record_jump(@shown.jump) }
}

// Only a tour's jump is saved, and not a practice. Returns false if this tab turns out to be
// behind.
fn save_jump(flown: Jump) -> ignorable Bool {
  @seconds_unsaved = 0.0
  if not @is_touring or @is_practice { return true }
  attempt = Attempt {
    moves: @moves,
    pointer: controls.pointer,
    wants_spring: @wants_spring,
    owed: @shown.owed,
  }

  if touring.note(attempt, flown) { return true }
  fall_behind()
  false
}

fn record_jump(take flown: Jump) {
  outcome = flown.outcome else panic("it has landed")
  if @is_touring {
    if not save_jump(flown) { return }
  } else if not @single.record(flown) {
    panic("the player jumps once a round, in its conditions")
  }

  @is_new_best = records.offer(flown.conditions.hill.number, outcome)
}
