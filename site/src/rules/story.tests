import ./flight { Control }
import ./flight_helpers { Drifter, Hand, Venue }
import ./hill { Hill }
import ./jumpers { Jumper }
import ./pilot { Pilot }
import ./round { Round }
import ./wind { Pocket, Wind }

const given = Conditions {
  hill: Hill { number: 1, name: "Test", k_point: 120 },
  gate: 12,
  wind: Wind { pockets: [Pocket { x: 60, radius: 10, rise: 300 }] },
}

// The story of a jump that's flown as the trial was, except between two values of x.
fn story_with(stand_in: Pilot, from: F64, to: F64) -> Story {
  var flown = Jump(given)
  while flown.outcome is none {
    flying = if from <= flown.now.position.x < to { stand_in } else { trial_pilot }
    flown.advance(flying.control(flown.now, given))
  }

  Story.of_jump(flown)
}

fn labels(told: Story) -> List<Text> { told.swings.map(swing => swing.label()) }

test "a jump that's flown just as the trial was has no gains or losses" {
  expect Story.of_jump(trial_pilot.fly(given)).swings.is_empty()
}

test "each kind of flying is given its own name" {
  expect labels(story_with(Pilot { margin: 7.0, springs_at: 99.0 }, -99.0, 10.0)) == ["No spring"]
  expect labels(story_with(Pilot { margin: 1.0 }, 15.0, 40.0)) == ["Flew near the edge"]
  expect labels(story_with(Pilot { margin: 15.0 }, 15.0, 40.0)) == ["Flew too flat"]
  expect labels(story_with(Pilot { margin: 1.0 }, 55.0, 66.0)) == ["Rode the rising air"]
  expect labels(story_with(Pilot { margin: 7.0, stands_at: 0.45 }, 80.0, 999.0))
    == ["Came down early"]
}

// The distance and the account of a jump in round 1 on hill 1. It's flown as the trial was, except
// for where it springs, and any pose that it holds until 7 meters past the lip.
fn on_hill_1(springs_at: F64, pose: Control? = none) -> List<Text> {
  first_round = Venue { number: 1, gate: 13 }.conditions()
  var flown = Jump(first_round)
  while flown.outcome is none {
    usual = Pilot { ..trial_pilot, springs_at }.control(flown.now, first_round)
    held = if flown.now.position.x < 7.0 { pose else usual } else { usual }
    flown.advance(Control { ..held, springs: usual.springs })
  }

  distance = flown.outcome?.distance else panic("no landing")
  lines = Story.of_jump(flown).swings.map(it => "{it.label()} {change_label(it.half_meters)}")
  [distance.label()] + lines
}

const no_spring = 99.0
const upright = Control { body: 60.0, skis: 40.0 }
const flat = Control { body: 0.0, skis: -15.0 }

test "a poor pose after a perfect spring is named as it would be later in the flight" {
  expect on_hill_1(0.0, pose: upright) == ["123.0 m", "The air tore away −5.5"]
  expect on_hill_1(0.0, pose: flat) == ["119.0 m", "Flew too flat −9.5"]
}

test "a spring has a line that says what was wrong with it, unless it's worth nothing" {
  expect on_hill_1(0.0) == ["128.5 m"]
  expect on_hill_1(no_spring) == ["120.0 m", "No spring −8.5"]
  expect on_hill_1(-3.0) == ["125.0 m", "Sprang early −3.5"]
  expect on_hill_1(3.0) == ["125.0 m", "Sprang late −3.5"]
  expect on_hill_1(0.7) == ["127.5 m", "Timing of the spring −1.0"]
}

test "a missed spring and a poor pose each have their own line" {
  expect on_hill_1(no_spring, pose: upright)
    == ["113.0 m", "No spring −8.5", "The air tore away −7.0"]
}

// The line that a jump's spring should have. The trial jumper goes down again, and springs in the
// same tick as this one did.
fn spring_lines(flown: Jump) -> List<(Text, Int)> {
  spring_tick = flown.past.count(motion => motion.sprang_at is none) - 1
  var again = Jump(flown.conditions)
  while again.outcome is none {
    usual = trial_pilot.control(again.now, flown.conditions)
    again.advance(Control { ..usual, springs: again.past.size == spring_tick })
  }

  trial = trial_pilot.fly(flown.conditions).outcome else panic("no landing")
  worth = (again.outcome else panic("no landing")).distance.half_meters - trial.distance.half_meters
  name = match flown.now.sprang_at {
    none => "No spring"
    some(offset) if offset < -1.0 => "Sprang early"
    some(offset) if offset > 1.0 => "Sprang late"
    some(_) => "Timing of the spring"
  }

  if worth == 0 { [] } else { [(name, worth)] }
}

fn lines_of(flown: Jump) -> List<(Text, Int)> {
  Story.of_jump(flown).swings.map(swing => (swing.label(), swing.half_meters))
}

test "the pose is never blamed for the spring" (venue: Venue, decimeters: i8) {
  flown = Pilot { ..trial_pilot, springs_at: F64(decimeters) / 10.0 }.fly(venue.conditions())
  expect lines_of(flown) == spring_lines(flown)
}

const pose_names: List<Text> = [
  "Flew near the edge", "Flew too flat", "Rode the rising air", "Wasted the rising air",
  "Brushed the limit", "The air tore away", "Stretched the landing", "Came down early",
]

test "the spring is never blamed for the pose" (venue: Venue, hand: Hand, drifter: Drifter) {
  for flown in [hand.fly(venue.conditions()), drifter.fly(venue.conditions())] {
    lines = lines_of(flown)
    expect lines == spring_lines(flown) + lines.filter(line => pose_names.has(line.0))
  }
}

test "Tuuli's late spring on hill 7 costs no more for a pose that puts her a hair ahead" {
  flown = Round(Hill.numbered(7), 0, 14).jumps[Int(Jumper.tuuli)]
  expect lines_of(flown)[..1] == spring_lines(flown)
}

test "a loss is marked where the mistake was made" {
  told = story_with(Pilot { margin: -3.0 }, given.hill.x_at(25.0), given.hill.x_at(32.0))
  expect labels(told) == ["The air tore away"]
  expect 23.0 < told.checkpoints[told.swings[0].from].meters < 28.0

  // The air takes some meters more to cling again.
  expect 32.0 < told.checkpoints[told.swings[0].to].meters < 42.0
}

// The name of the swing that a flight was in, so far down the hill.
fn label_at(told: Story, meters: F64) -> Text? {
  points = told.checkpoints
  told.swings.first_where(it => points[it.from].meters < meters <= points[it.to].meters)?.label()
}

test "Mateja's loss of nearly 3 meters on hill 48 is marked, though the same glide wins it back" {
  told = Story.of_jump(Round(Hill.numbered(48), 0, 14).jumps[Int(Jumper.mateja)])
  expect label_at(told, 52.0) == "Flew too flat"
  expect label_at(told, 78.0) == "Flew near the edge"
}

test "wherever one kind of flying gains or loses a meter, the chart has a swing that says so" (
  venue: Venue,
  drifter: Drifter,
  hand: Hand,
) {
  for flown in [drifter.fly(venue.conditions()), hand.fly(venue.conditions())] {
    told = Story.of_jump(flown)
    points = told.checkpoints
    for from in 0..points.size {
      for to in from + 1..points.size {
        if points[to].cause != points[from + 1].cause { break }
        change = points[to].forecast - points[from].forecast
        if change.abs() < 1.0 { continue }
        expect told.swings.any(
          it => it.from < to and from < it.to and it.is_gain() == (change > 0.0)
        )

        // Nor does a swing the other way swallow it.
        expect told.swings.all(it => from < it.from or it.to < to or it.is_gain() == (change > 0.0))
      }
    }
  }
}

test "the swings add up to the recorded distance less the trial's" {
  held = Round(Hill.numbered(each(1..=8)), 0, 14)
  trial = held.trial.outcome else panic("no landing")
  for flown in held.jumps {
    gained = Story.of_jump(flown).swings.sum(swing => swing.half_meters)
    expect flown.outcome?.distance.half_meters == trial.distance.half_meters + gained
  }
}

test "however wildly it's flown, a story runs down the hill from the trial's distance to its own" (
  venue: Venue,
  hand: Hand,
) {
  flown = hand.fly(venue.conditions())
  told = Story.of_jump(flown)
  trial = trial_pilot.fly(flown.conditions).outcome else panic("no landing")
  gained = told.swings.sum(swing => swing.half_meters)
  expect flown.outcome?.distance.half_meters == trial.distance.half_meters + gained

  meters = told.checkpoints.map(point => point.meters)
  expect meters == meters.sorted() and told.checkpoints.last()?.height == 0.0
  for i in 1..told.swings.size { expect told.swings[i - 1].to <= told.swings[i].from }
}

expect change_label(3) == "+1.5" and change_label(-24) == "−12.0"
