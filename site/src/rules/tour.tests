import ./flight { Conditions }
import ./flight_helpers { Drifter, fly_untouched }
import ./jury { trial_pilot }
import ./pilot { Pilot }

fn as_trial(conditions: Conditions) -> Jump { trial_pilot.fly(conditions) }

// Flies so many jumps, and stops as the last of them lands.
fn flown(number: HillNumber, jumps: Int, fly: fn(Conditions) -> Jump) -> Tour {
  var circuit = Tour(number)
  for _ in 0..jumps {
    circuit.begin_next_round()
    expect circuit.record(fly(circuit.current_round().conditions))
  }

  circuit
}

fn table_of(circuit: Tour) -> Text {
  circuit.standings().rows.map(row => "{row.place} {row.jumper.label} {row.total}").join(", ")
}

test "tour 1, untouched, ends with Ingrid and Kenji first and nobody second" {
  circuit = flown(1, 12, fly_untouched)
  expect circuit.contests.map(contest => contest.hill.name)
    == ["Silver Leap", "Lynx Hollow", "Lantern Hollow", "Ember Brow"]
  expect circuit.contests[0].current_round().conditions.gate == 11
  expect circuit.contests[1].rounds[0].conditions.gate == 12
  expect circuit.contests.map(contest => contest.total_of(:you)) == [3864, 3322, 3362, 3684]
  expect table_of(circuit)
    == "1 Ingrid 340, 1 Kenji 340, 3 Oskar 280, 4 Mateja 200, 5 Tuuli 180, 6 You 160"
  expect circuit.is_over() and not circuit.is_won() and circuit.next_number() == 5
}

test "tour 1, as the trial jumper, is level with Ingrid after three hills, and ends second" {
  circuit = flown(1, 9, as_trial)
  expect circuit.contests.map(contest => points_from(contest, :you)) == [80, 80, 100]
  expect table_of(circuit).starts_with("1 Ingrid 260, 1 You 260, 3 ") and not circuit.is_won()
  expect table_of(flown(1, 12, as_trial))
    == "1 Ingrid 320, 2 You 310, 3 Kenji 290, 4 Oskar 240, 5 Mateja 180, 6 Tuuli 160"
}

test "everyone who shares a place on a hill gets that place's points" {
  circuit = flown(7, 3, as_trial)
  expect (circuit.current_contest().total_of(:ingrid), circuit.current_contest().total_of(:you))
    == (6530, 6530)
  expect table_of(circuit)
    == "1 Kenji 100, 2 Ingrid 80, 2 You 80, 4 Oskar 50, 5 Mateja 45, 6 Tuuli 40"
}

test "equal tour totals share the win, whatever the jumps scored" {
  circuit = flown(18, 12, as_trial)
  expect table_of(circuit).starts_with("1 Ingrid 360, 1 You 360, 3 Kenji 240, ")
  expect circuit.contests.sum(contest => contest.total_of(:ingrid)) == 21720
  expect circuit.contests.sum(contest => contest.total_of(:you)) == 21570
  expect circuit.is_won()
}

test "hill 1 follows hill 9999" {
  circuit = flown(9998, 12, as_trial)
  expect circuit.hills().map(it => Int(it.number)) == [9998, 9999, 1, 2]
  expect circuit.contests.map(contest => contest.hill) == circuit.hills()
  expect circuit.next_number() == 3
}

test "a round takes one jump, can't be skipped, and the last is followed by no other" {
  var circuit = Tour(1)
  for _ in 0..12 {
    circuit.begin_next_round()
    circuit.begin_next_round()
    expect not circuit.is_over()
    jump = as_trial(circuit.current_round().conditions)
    expect circuit.record(jump) and not circuit.record(jump)
  }

  circuit.begin_next_round()
  expect circuit.is_over() and circuit.contests.size == 4
}

test "each hill is the contest that it is alone, and gives its points once it's finished" (
  number: HillNumber,
  style: Drifter,
) {
  set_time_limit(2m)
  var circuit = Tour(number), totals = List.filled(6, 0)
  for venue in circuit.hills()[..2] {
    var alone = Contest(venue)
    for _ in 0..3 {
      expect Jumper.all.map(jumper => circuit.total_of(jumper)) == totals
      alone.begin_next_round()
      circuit.begin_next_round()
      jump = style.fly(alone.current_round().conditions)
      expect alone.record(jump) and circuit.record(jump)
    }

    expect circuit.current_contest().standings() == alone.standings()
    for row in alone.standings().rows {
      totals[Int(row.jumper)] += [100, 80, 60, 50, 45, 40][row.place - 1]
    }
  }

  expect Jumper.all.map(jumper => circuit.total_of(jumper)) == totals
}

fn before_last_jump(number: HillNumber, fly: fn(Conditions) -> Jump) -> Tour {
  var circuit = flown(number, 11, fly)
  expect circuit.target() is none
  circuit.begin_next_round()
  circuit
}

// Tries more and more timid flights, until one goes just so far with full marks for style.
fn clean_jump(half_meters: Int, conditions: Conditions) -> Jump {
  for hundredths in 100..2000 by 5 {
    jump = Pilot { margin: F64(hundredths) / 100.0 }.fly(conditions)
    if jump.outcome is some(marks)
        and marks.distance.half_meters == half_meters
        and marks.style_points() == 600 {
      return jump
    }
  }

  panic("no flight went that far")
}

test "as the trial jumper on tour 1, it's 135.5 m to lead and 122.0 m to win the tour" {
  (half_meters, top) = each(
    (243, "1 Ingrid 320, 2 You 310, "),
    (244, "1 Ingrid 320, 1 You 320, "),
    (245, "1 You 320, 2 Ingrid 310, "),
  )
  var circuit = before_last_jump(1, as_trial)
  expect circuit.current_contest().lead_in_reach() == Distance { half_meters: 271 }
  expect circuit.target() == :at_least(Distance { half_meters: 244 })
  expect circuit.record(clean_jump(half_meters, circuit.current_round().conditions))
  expect table_of(circuit).starts_with(top) and circuit.is_won() == (half_meters >= 244)
  expect circuit.target() == :at_least(Distance { half_meters: 244 })
}

test "untouched, the tour is out of reach" {
  expect before_last_jump(1, fly_untouched).target() == :out_of_reach
}

test "after winning three hills alone, any jump wins the tour, even from last place" {
  var circuit = before_last_jump(1, given => if given.hill.number < 4 {
    Pilot { margin: 1.0 }.fly(given)
  } else {
    fly_untouched(given)
  })

  expect circuit.contests[..3].all(
    contest => contest.standings().rows[0].jumper == :you and contest.standings().rows[1].place == 2
  )
  expect circuit.target() == :any_jump
  expect circuit.record(fly_untouched(circuit.current_round().conditions))
  expect circuit.current_contest().place_of(:you) == 6 and circuit.is_won()
}
