import ./flight { Conditions }
import ./flight_helpers { Hand, Pose }
import ./hill { HillNumber }
import ./pilot { Pilot }

const expert = Pilot { margin: 2.0 }

fn played_by(pilot_in: fn(Int) -> Pilot) -> Contest {
  var contest = Contest(Hill.numbered(1))
  for index in 0..3 {
    expect not contest.is_over()
    expect contest.record(pilot_in(index).fly(contest.current_round().conditions))
    contest.begin_next_round()
  }

  expect contest.is_over()
  contest
}

fn place_of(contest: Contest, jumper: Jumper) -> Int {
  contest.standings().rows.first_where(row => row.jumper == jumper)?.place
    else panic("isn't listed")
}

test "flying close to the edge wins, and flying over it comes last" {
  expect place_of(played_by(_ => expert), :you) == 1
  expect place_of(played_by(_ => Pilot { margin: -2.0 }), :you) == 6
}

test "someone who flies just as a rival does gets the same marks, and shares their place" {
  contest = played_by(index => jumpers.rival_pilots(Hill.numbered(1), index)[0])
  for held in contest.rounds { expect held.outcome_of(:you) == held.outcome_of(:ingrid) }
  shared = place_of(contest, :ingrid)
  expect place_of(contest, :you) == shared
  expect not Jumper.all.any(jumper => place_of(contest, jumper) == shared + 1)
}

test "a jump counts only if it's finished, from the round's gate, in its wind, and the first" {
  var contest = Contest(Hill.numbered(1))
  fair = copy contest.current_round().conditions
  expect not contest.record(Jump(fair))
  expect not contest.record(expert.fly(Conditions { ..fair, gate: 20 }))
  expect not contest.record(expert.fly(Conditions { ..fair, wind: Wind {} }))
  expect contest.record(expert.fly(fair))
  expect not contest.record(expert.fly(fair))
}

test "the next round waits for the player's jump" {
  var contest = Contest(Hill.numbered(1))
  contest.begin_next_round()
  expect contest.rounds.size == 1
}

test "a lead is in reach up to a quarter past the K point" {
  (k_point, furthest) = each((130, 162.5), (125, 156.0), (120, 150.0))
  hill = Hill { number: 1, name: "Test", k_point }
  expect is_in_reach(Distance.measure(furthest), hill)
  expect not is_in_reach(Distance.measure(furthest + 0.5), hill)
}

test "on hill 1, a jump with the controls untouched leaves the lead out of reach" {
  var contest = Contest(Hill.numbered(1))
  expect contest.lead_in_reach()?.label() == "129.0 m"
  untouched = Hand { poses: [Pose { body: 36, skis: 18, held_for: 1 }], springs_at: 99 }
  expect contest.record(untouched.fly(contest.current_round().conditions))
  contest.begin_next_round()

  // Ingrid has 379.0 after her second jump. Less the 130.2 carried and 60 for style, that's 188.8.
  expect contest.total_of(:you) == 1302 and contest.distance_to_lead()?.label() == "189.0 m"
  expect contest.lead_in_reach() is none
}

type Step = jump(Hand) | next_round
type Steps = List<Step> where it.size <= 12

// README.md's scoring, in tenths of a point.
fn scored_by_hand(flown: Jump) -> Int {
  marks = flown.outcome else panic("no landing")
  for_landing = match marks.landing {
    :telemark => 0
    :two_footed => 40
    :fall => 150
  }

  5 * marks.distance.half_meters + 600 - for_landing - min(3 * marks.wobbles, 90)
}

test "the standings agree with a scorekeeper's, whatever order the calls come in" (
  number: HillNumber,
  steps: Steps,
) {
  hill = Hill.numbered(number)
  var contest = Contest(hill), totals = [0; 6], rounds_begun = 0, jumps_made = 0

  // To the scorekeeper, the first round begins as any other does.
  for step in [Step.next_round] + steps {
    match step {
      :jump(hand) => {
        flown = hand.fly(contest.current_round().conditions)
        expect contest.record(flown) == (jumps_made < rounds_begun)
        if jumps_made < rounds_begun {
          totals[5] += scored_by_hand(flown)
          jumps_made += 1
        }
      }
      :next_round => {
        contest.begin_next_round()
        if jumps_made == rounds_begun and rounds_begun < 3 {
          for i, rival in jumpers.rival_pilots(hill, rounds_begun) {
            totals[i] += scored_by_hand(rival.fly(contest.current_round().conditions))
          }

          rounds_begun += 1
        }
      }
    }

    expect contest.is_over() == (jumps_made == 3)
    best_first = totals.sorted().reversed()
    for row in contest.standings().rows {
      expect row.total == totals[Int(row.jumper)]
      expect best_first.find(row.total) == row.place - 1
    }
  }
}
