// Where a flight gained or lost distance.
//
// Each checkpoint has a forecast of where the flight will land. The first is the jury's trial jump.
// The rest are flown by a stand-in, who is the trial jumper with this jumper's spring. It starts
// from the gate for the second, so that change is what the spring was worth. After that it takes
// over at the checkpoint, so each change is what the pose was worth over that stretch. At the snow,
// the forecast is the flight's own distance.
import ./distance { Distance }
import ./flight { Conditions, Motion, Spring }
import ./jump { Jump }
import ./jury { trial_pilot }
import ./pilot { Pilot }

const ticks_per_checkpoint = 8

// A forecast has to go back by so many half meters to end a swing, or a shaky hand would fill the
// chart with marks.
const least_turn = 2

// Air that rises faster than this, in meters a second, counts as being in a pocket.
const pocket_rise = 0.5

// The pose moves each tick's place by a hair, which mustn't make the stand-in spring a tick late.
// So it's ready so many meters sooner, which is well under a tick's travel.
const spring_leeway = 0.05

pub type Cause = spring(Spring) | pose(Flying)

pub table Flying | gain: Str               | loss: Str {
  glide          | "Flew near the edge"    | "Flew too flat"
  pocket         | "Rode the rising air"   | "Wasted the rising air"
  torn           | "Brushed the limit"     | "The air tore away"
  landing        | "Stretched the landing" | "Came down early"
}

// `meters` is how far down the hill it is, and `cause` is what was going on since the last one.
pub data Checkpoint { meters: F64, height: F64, forecast: F64, cause: Cause }

// A stretch between two checkpoints that has one cause, and the half meters that it was worth.
pub data Swing { cause: Cause, from: Size, to: Size, half_meters: Int }

pub data Story { checkpoints: List<Checkpoint>, swings: List<Swing> }

pub fn Story.of_jump(flown: Jump) -> Story {
  spec trial =
    jury.trial_distance(flown.conditions.hill, flown.conditions.gate, flown.conditions.wind)

  // The account opens at the trial's distance and closes at the recorded one, and the swings make
  // up the whole difference.
  claim result.checkpoints.first() is some(first) and Distance.measure(first.forecast) == trial
  claim if flown.outcome is some(marks) {
    result.checkpoints.last() is some(last) and Distance.measure(last.meters) == marks.distance
  }

  claim if flown.outcome is some(marks) {
    trial.half_meters + result.swings.sum(swing => swing.half_meters) == marks.distance.half_meters
  }

  // The spring's line is what the stand-in gains on the trial, so no pose has a part in it. It
  // comes first, at the lip, unless it's worth nothing, and every other line is the pose's.
  spec sprung = stand_in_for(flown.now.sprang_at).fly(flown.conditions)
  spec worth = (sprung.outcome?.distance.half_meters else 0) - trial.half_meters
  claim if worth != 0 {
    result.swings.first() is some(first)
      and first.half_meters == worth
      and first.cause == :spring(flown.now.spring())
      and identical(result.checkpoints[first.to].meters, 0.0)
  }

  claim every i, swing in result.swings { (swing.cause is :spring(_)) == (i == 0 and worth != 0) }

  path = flown.past.filter(motion => not motion.is_on_inrun()) + [flown.now]
  stand_in = stand_in_for(flown.now.sprang_at)
  gate = flight.at_gate(flown.conditions)
  at_lip = Checkpoint {
    meters: 0.0,
    height: max(0.0, path[0].height(flown.conditions.hill)),
    forecast: forecast(stand_in, gate, flown.conditions),
    cause: :spring(flown.now.spring()),
  }

  as_trial = Checkpoint { ..at_lip, forecast: forecast(trial_pilot, gate, flown.conditions) }
  var checkpoints: List<Checkpoint> = [as_trial, at_lip]
  for span in path.chunks(ticks_per_checkpoint) {
    invariant if _rest.remaining().last() is some(final) {
      identical(final.last(), some(flown.now))
    } else {
      checkpoints.last() is some(last) and is_taken_at(last, flown.now, flown.conditions)
    }

    invariant checkpoints.size >= 2
      and identical(checkpoints[0], as_trial)
      and identical(checkpoints[1], at_lip)
    invariant every i in 2..checkpoints.size { checkpoints[i].cause is :pose(_) }

    cause = Cause.pose(flying_in(span, flown))
    checkpoints.push(checkpoint(stand_in, span[span.size - 1], flown.conditions, cause))
  }

  Story { swings: swings_of(checkpoints), checkpoints }
}

// Nobody can spring from as far as the end of the spring's reach.
fn stand_in_for(sprang_at: F64?) -> Pilot {
  Pilot {
    ..trial_pilot,
    springs_at: sprang_at.map(x => x - spring_leeway) else flight.spring_reach,
  }
}

fn checkpoint(stand_in: Pilot, motion: Motion, conditions: Conditions, cause: Cause) -> Checkpoint {
  claim is_taken_at(result, motion, conditions)

  Checkpoint {
    meters: conditions.hill.meters_at(motion.position.x),
    height: max(0.0, motion.height(conditions.hill)),
    forecast: forecast(stand_in, motion, conditions),
    cause,
  }
}

// On the snow, there's nothing left to forecast.
spec fn is_taken_at(point: Checkpoint, motion: Motion, conditions: Conditions) -> Bool {
  identical(point.meters, conditions.hill.meters_at(motion.position.x))
    and if motion.has_landed(conditions.hill) { identical(point.forecast, point.meters) }
}

fn forecast(flier: Pilot, from: Motion, conditions: Conditions) -> F64 {
  conditions.hill.meters_at(pilot.touchdown(flier, from, conditions).position.x)
}

fn flying_in(span: [Motion], flown: Jump) -> Flying {
  x = span[0].position.x
  if flown.is_landing(span[span.size - 1]) { return :landing }
  if span.any(motion => motion.is_torn()) { return :torn }
  if flown.conditions.wind.pockets.any(pocket => pocket.rise_at(x) > pocket_rise) { return :pocket }
  :glide
}

fn Checkpoint.worth(self) -> Int { Distance.measure(@forecast).half_meters }

fn swings_of(checkpoints: [Checkpoint]) -> List<Swing> {
  require checkpoints.size > 0

  // Every half meter between the first forecast and the last is in some swing.
  claim result.sum(swing => swing.half_meters)
    == checkpoints[checkpoints.size - 1].worth() - checkpoints[0].worth()
  claim every swing in result { is_true_to(swing, checkpoints) }

  // Only the first swing can start at the first checkpoint. It does if the first step is worth
  // something, and has a cause of its own.
  spec opens_alone = checkpoints.size > 2
    and checkpoints[1].cause != checkpoints[2].cause
    and checkpoints[1].worth() != checkpoints[0].worth()
  claim every i in 1..result.size { result[i].from > 0 }
  claim if opens_alone { result.size > 0 and result[0].from == 0 }

  var swings = List<Swing>(), from: Size = 0
  while from + 1 < checkpoints.size {
    invariant swings.sum(swing => swing.half_meters)
      == checkpoints[from].worth() - checkpoints[0].worth()
    invariant if from == 0 {
      swings.is_empty()
    } else if opens_alone {
      swings.size > 0 and swings[0].from == 0
    }

    to = end_of_swing(checkpoints, from)
    cause = checkpoints[to].cause
    half_meters = checkpoints[to].worth() - checkpoints[from].worth()
    if half_meters != 0 { swings.push(Swing { cause, from, to, half_meters }) }
    from = to
  }

  swings
}

// A swing ends where its cause does. It also ends where the forecast turns back, so that a gain and
// a loss can't hide each other.
fn end_of_swing(points: [Checkpoint], from: Size) -> Size {
  require from + 1 < points.size
  claim from < result < points.size
  claim every at in from + 1..result + 1 { points[at].cause == points[from + 1].cause }

  var best = from, worst = from
  for at in from + 1..points.size {
    if points[at].cause != points[from + 1].cause { return at - 1 }
    if points[at].forecast > points[best].forecast { best = at }
    if points[at].forecast < points[worst].forecast { worst = at }
    if best > from and points[best].worth() - points[at].worth() >= least_turn { return best }
    if worst > from and points[at].worth() - points[worst].worth() >= least_turn { return worst }
  }

  points.size - 1
}

spec fn is_true_to(swing: Swing, checkpoints: [Checkpoint]) -> Bool {
  swing.from < swing.to < checkpoints.size
    and swing.cause == checkpoints[swing.from + 1].cause
    and swing.cause == checkpoints[swing.to].cause
    and swing.half_meters != 0
    and swing.half_meters == checkpoints[swing.to].worth() - checkpoints[swing.from].worth()
}

// The checkpoint by which half of a swing had been gained or lost.
pub fn Story.middle_of(self, swing: Swing) -> Checkpoint {
  half = (@checkpoints[swing.from].forecast + @checkpoints[swing.to].forecast) / 2.0
  stretch = @checkpoints[swing.from + 1..swing.to + 1]
  middle = stretch.first_where(point => (point.forecast > half) == swing.is_gain())
  middle else panic("a swing ends past its middle")
}

pub fn Swing.is_gain(self) -> Bool { @half_meters > 0 }

pub fn Swing.label(self) -> Text {
  match @cause {
    :spring(:perfect) => "Timing of the spring"
    :spring(:early) => "Sprang early"
    :spring(:late) => "Sprang late"
    :spring(:missed) => "No spring"
    :pose(flying) => if @is_gain() { flying.gain } else { flying.loss }
  }
}

// A gain or a loss in meters, such as "+1.5" or "−12.0".
pub fn change_label(half_meters: Int) -> Text {
  sign = if half_meters < 0 { "−" } else { "+" }
  "{sign}{(F64(half_meters).abs() / 2.0).to_fixed(1)}"
}
