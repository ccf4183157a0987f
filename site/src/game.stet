// What's being played, which is a single contest or the tour, and which screen is up.
import router
import widgets/toasts
import ./playback { Playback }
import ./rules/contest { Contest }
import ./rules/hill { Hill, HillNumber, last_hill_number, read_hill_number }
import ./rules/jump { Jump }
import ./rules/jury
import ./touring
import ./turn

// A tab is `behind` from when another one saves the tour that it shows, until it has caught up.
pub type Phase = briefing | jumping | results | tour_table | behind

// How long the trial jumper glides on before the replay starts again, in seconds.
const replay_gap = 3.0

pub var single = Contest(Hill.numbered(hill_in_address() else 1))
pub var is_touring = false

// The tour, if that's what is on the screen.
pub live tour = if @is_touring { touring.kept?.tour } else { none }

pub live competition = if @tour is some(it) { it.current_contest() } else { @single }
pub live conditions = @competition.current_round().conditions
pub live lead_in_reach = @competition.lead_in_reach()
pub live tour_target = @tour?.target()

pub var phase = Phase.briefing

// This is a replay of the jury's trial in a briefing, and the player's jump from then on.
pub var shown = trial_replay()

pub live shows_hill = @phase is :briefing | :jumping
pub live is_flying = @phase == :jumping and not @shown.has_landed()
pub live is_paused = @phase == :jumping and turn.current.is_paused

// What's on the screen is flown from the round's gate, in its wind.
tested claim @shown.jump.conditions == @conditions

// The round has the player's jump just from when one that counts has landed, with the marks shown.
tested claim match @phase {
  :jumping if not turn.current.is_practice =>
    @competition.current_round().outcome_of(:you) == @shown.jump.outcome
  :briefing | :jumping => not @competition.current_round().is_over()
  :results | :tour_table => @competition.current_round().is_over()
  :behind => @is_touring
}

fn hill_in_address() -> HillNumber? { read_hill_number(try router.query("hill")) }

fn trial_replay() -> Playback { Playback.from_lip(@conditions) }

pub fn show_briefing() { (@phase, @shown) = (:briefing, trial_replay()) }

pub fn show_new_turn(is_practice: Bool) {
  turn.begin(is_practice)
  (@phase, @shown) = (:jumping, Playback(@conditions))
}

pub fn show_results() { @phase = :results }
pub fn fall_behind() { @phase = :behind }

pub fn play_turn(seconds: F64) { turn.play(edit @shown, seconds) }

pub fn play_trial(seconds: F64) {
  given = @conditions
  @shown.play(seconds, motion => jury.trial_pilot.control(motion, given))
  if @shown.since_landing > replay_gap { @shown = trial_replay() }
}

// Goes from a round's results, or from the tour's table, to whatever comes next.
pub fn move_on() {
  if @is_touring {
    if touring.move_on() { show_tour() } else { fall_behind() }
  } else {
    @single.begin_next_round()
    show_briefing()
  }
}

// The hill goes in the address, so that a link gives a friend the same contest.
pub fn start_contest(number: HillNumber) {
  @single = Contest(Hill.numbered(number))
  @is_touring = false
  router.replace("?hill={number}")
  show_briefing()
}

pub fn start_on_another_hill() {
  start_contest(
    (@competition.hill.number + Random.below(last_hill_number - 1)) % last_hill_number + 1
  )
}

pub fn record_single(flown: Jump) {
  if not @single.record(flown) { panic("the player jumps once a round, in its conditions") }
}

// Opens the tour where it was left.
pub fn show_tour() {
  kept = touring.kept else return
  @is_touring = true
  router.replace("?tour={kept.tour.number}")
  flown = kept.jump() else return show_briefing()
  @shown = Playback.resumed(flown, kept.latest?.owed else 0.0)
  if flown.outcome is none and kept.latest is some(left) {
    turn.restore(left)
    @phase = :jumping
  } else {
    @phase = if kept.is_at_table { :tour_table } else { :results }
  }
}

// Opens the tour as it was last saved, by this tab or another.
pub fn continue_tour() {
  number = @competition.hill.number
  touring.catch_up()
  if touring.kept is not none { return show_tour() }
  toasts.show("That tour is no longer saved.")
  start_contest(number)
}

pub fn leave_tour() {
  start_contest(@competition.hill.number)
  touring.catch_up()
}
