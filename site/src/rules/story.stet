// Where a flight gained or lost distance.
//
// At each checkpoint we ask where the flight would have landed if the jury's trial jumper had taken
// over there. At the gate that forecast is the trial's distance, and at the snow it's the flight's
// own. So each change in the forecast is what that stretch of flying was worth.
import ./distance { Distance }
import ./flight { Conditions, Motion }
import ./jump { Jump }
import ./jury { trial_pilot }
import ./pilot

const ticks_per_checkpoint = 8

// A forecast has to go back by so many half meters to end a swing, or a shaky hand would fill the
// chart with marks.
const least_turn = 2

// Air that rises faster than this, in meters a second, counts as being in a pocket.
const pocket_rise = 0.5

pub table Cause | gain: Str               | loss: Str {
  takeoff       | "Strong takeoff"        | "Weak takeoff"
  glide         | "Flew near the edge"    | "Flew too flat"
  pocket        | "Rode the rising air"   | "Wasted the rising air"
  torn          | "Brushed the limit"     | "The air tore away"
  landing       | "Stretched the landing" | "Came down early"
}

// `meters` is how far down the hill it is, and `cause` is what was going on since the last one.
pub data Checkpoint { meters: F64, height: F64, forecast: F64, cause: Cause }

// A stretch between two checkpoints that has one cause, and the half meters that it was worth.
pub data Swing { cause: Cause, from: Size, to: Size, half_meters: Int }

pub data Story { checkpoints: List<Checkpoint>, swings: List<Swing> }

pub fn Story.of_jump(flown: Jump) -> Story {
  spec trial =
    jury.trial_distance(flown.conditions.hill, flown.conditions.gate, flown.conditions.wind)

  // The account opens at the trial's distance and closes at the recorded one, and the swings make
  // up the whole difference.
  claim result.checkpoints.first() is some(first) and Distance.measure(first.forecast) == trial
  claim if flown.outcome is some(marks) {
    result.checkpoints.last() is some(last) and Distance.measure(last.meters) == marks.distance
  }

  claim if flown.outcome is some(marks) {
    trial.half_meters + result.swings.sum(swing => swing.half_meters) == marks.distance.half_meters
  }

  path = flown.past.filter(motion => not motion.is_on_inrun()) + [flown.now]
  at_lip = checkpoint(path[0], flown.conditions, :takeoff)
  from_gate = forecast(flight.at_gate(flown.conditions), flown.conditions)
  var checkpoints: List<Checkpoint> = [Checkpoint { ..at_lip, meters: 0.0, forecast: from_gate }]
  for span in path.chunks(ticks_per_checkpoint) {
    invariant if _rest.remaining().last() is some(final) {
      identical(final.last(), some(flown.now))
    } else {
      checkpoints.last() is some(last) and is_taken_at(last, flown.now, flown.conditions)
    }

    checkpoints.push(checkpoint(span[span.size - 1], flown.conditions, cause_of(span, flown)))
  }

  Story { swings: swings_of(checkpoints), checkpoints }
}

fn checkpoint(motion: Motion, conditions: Conditions, cause: Cause) -> Checkpoint {
  claim is_taken_at(result, motion, conditions)

  Checkpoint {
    meters: conditions.hill.meters_at(motion.position.x),
    height: max(0.0, motion.height(conditions.hill)),
    forecast: forecast(motion, conditions),
    cause,
  }
}

// On the snow, there's nothing left to forecast.
spec fn is_taken_at(point: Checkpoint, motion: Motion, conditions: Conditions) -> Bool {
  identical(point.meters, conditions.hill.meters_at(motion.position.x))
    and if motion.has_landed(conditions.hill) { identical(point.forecast, point.meters) }
}

fn forecast(from: Motion, conditions: Conditions) -> F64 {
  conditions.hill.meters_at(pilot.touchdown(trial_pilot, from, conditions).position.x)
}

fn cause_of(span: [Motion], flown: Jump) -> Cause {
  x = span[0].position.x
  if x < flight.spring_reach { return :takeoff }
  if flown.is_landing(span[span.size - 1]) { return :landing }
  if span.any(motion => motion.is_torn()) { return :torn }
  if flown.conditions.wind.pockets.any(pocket => pocket.rise_at(x) > pocket_rise) { return :pocket }
  :glide
}

fn Checkpoint.worth(self) -> Int { Distance.measure(@forecast).half_meters }

fn swings_of(checkpoints: [Checkpoint]) -> List<Swing> {
  require checkpoints.size > 0

  // Every half meter between the first forecast and the last is in some swing.
  claim result.sum(swing => swing.half_meters)
    == checkpoints[checkpoints.size - 1].worth() - checkpoints[0].worth()
  claim every swing in result { is_true_to(swing, checkpoints) }

  var swings = List<Swing>(), from: Size = 0
  while from + 1 < checkpoints.size {
    invariant from < checkpoints.size
    invariant swings.sum(swing => swing.half_meters)
      == checkpoints[from].worth() - checkpoints[0].worth()

    to = end_of_swing(checkpoints, from)
    cause = checkpoints[to].cause
    half_meters = checkpoints[to].worth() - checkpoints[from].worth()
    if half_meters != 0 { swings.push(Swing { cause, from, to, half_meters }) }
    from = to
  }

  swings
}

// A swing ends where its cause does. It also ends where the forecast turns back, so that a gain and
// a loss can't hide each other.
fn end_of_swing(points: [Checkpoint], from: Size) -> Size {
  require from + 1 < points.size
  claim from < result < points.size

  var best = from, worst = from
  for at in from + 1..points.size {
    if points[at].cause != points[from + 1].cause { return at - 1 }
    if points[at].forecast > points[best].forecast { best = at }
    if points[at].forecast < points[worst].forecast { worst = at }
    if best > from and points[best].worth() - points[at].worth() >= least_turn { return best }
    if worst > from and points[at].worth() - points[worst].worth() >= least_turn { return worst }
  }

  points.size - 1
}

spec fn is_true_to(swing: Swing, checkpoints: [Checkpoint]) -> Bool {
  swing.from < swing.to < checkpoints.size
    and swing.half_meters != 0
    and swing.half_meters == checkpoints[swing.to].worth() - checkpoints[swing.from].worth()
}

// The checkpoint by which half of a swing had been gained or lost.
pub fn Story.middle_of(self, swing: Swing) -> Checkpoint {
  half = (@checkpoints[swing.from].forecast + @checkpoints[swing.to].forecast) / 2.0
  stretch = @checkpoints[swing.from + 1..swing.to + 1]
  middle = stretch.first_where(point => (point.forecast > half) == swing.is_gain())
  middle else panic("a swing ends past its middle")
}

pub fn Swing.is_gain(self) -> Bool { @half_meters > 0 }

pub fn Swing.label(self) -> Text {
  if @is_gain() { @cause.gain } else { @cause.loss }
}

// A gain or a loss in meters, such as "+1.5" or "−12.0".
pub fn change_label(half_meters: Int) -> Text {
  sign = if half_meters < 0 { "−" } else { "+" }
  "{sign}{(F64(half_meters).abs() / 2.0).to_fixed(1)}"
}
