import ./flight { Conditions }
import ./pilot { Pilot }
import ./wind { Wind }

const expert = Pilot { margin: 2.0 }

fn played_by(pilot_in: fn(Int) -> Pilot) -> Contest {
  var contest = Contest(Hill.numbered(1))
  for index in 0..3 {
    expect not contest.is_over()
    expect contest.record(pilot_in(index).fly(contest.current().conditions))
    contest.begin_next_round()
  }

  expect contest.is_over()
  contest
}

fn place_of(contest: Contest, jumper: Jumper) -> Int {
  contest.standings().first_where(row => row.jumper == jumper)?.place else panic("isn't listed")
}

test "flying close to the edge wins, and flying over it comes last" {
  expect place_of(played_by(_ => expert), :you) == 1
  expect place_of(played_by(_ => Pilot { margin: -2.0 }), :you) == 6
}

test "someone who flies just as a rival does gets the same marks, and shares their place" {
  contest = played_by(index => jumpers.rival_pilots(Hill.numbered(1), index)[0])
  for held in contest.rounds { expect held.outcome_of(:you) == held.outcome_of(:ingrid) }
  shared = place_of(contest, :ingrid)
  expect place_of(contest, :you) == shared
  expect not Jumper.all.any(jumper => place_of(contest, jumper) == shared + 1)
}

test "a jump counts only if it's finished, from the round's gate, in its wind, and the first" {
  var contest = Contest(Hill.numbered(1))
  fair = copy contest.current().conditions
  expect not contest.record(Jump(fair))
  expect not contest.record(expert.fly(Conditions { ..fair, gate: 20 }))
  expect not contest.record(expert.fly(Conditions { ..fair, wind: Wind {} }))
  expect contest.record(expert.fly(fair))
  expect not contest.record(expert.fly(fair))
}

test "the next round waits for the player's jump" {
  var contest = Contest(Hill.numbered(1))
  contest.begin_next_round()
  expect contest.rounds.size == 1
}
