import ../rules/hill { Hill }
import ../rules/jumpers { rival_pilots }
import ../rules/pilot { Pilot }

fn headlines(pilot_in: fn(Int) -> Pilot) -> List<Text> {
  var competition = Contest(Hill.numbered(1)), seen = List<Text>()
  for index in 0..3 {
    expect competition.record(pilot_in(index).fly(competition.current().conditions))
    seen.push(headline(competition))
    competition.begin_next_round()
  }

  seen
}

test "a lead is a win only after the last round" {
  expect headlines(_ => Pilot { margin: 1.0 })
    == ["You're 1st after round 1", "You're 1st after round 2", "You win!"]
}

test "the headline says when a place is shared" {
  expect headlines(index => rival_pilots(Hill.numbered(1), index)[4])[2] == "You finish joint 5th"
}

test "a shared lead is a shared win only after the last round" {
  expect headlines(index => rival_pilots(Hill.numbered(1), index)[0])
    == ["You're joint 2nd after round 1", "You're joint 1st after round 2", "You share the win!"]
}
