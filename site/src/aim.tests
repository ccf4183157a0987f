import ./rules/contest { Contest }
import ./rules/hill { Hill }
import ./rules/jump { Jump }

test "right leans forward, and up raises the skis" {
  expect Aim { x: 1.0, y: 0.0 }.pose() == Control { body: -10.0, skis: 45.0 }
  expect Aim { x: 0.0, y: 1.0 }.pose() == Control { body: 85.0, skis: -35.0 }
}

test "a pose is drawn where the pointer has to go for it" {
  expect Aim.of_pose(Aim { x: 0.25, y: 0.75 }.pose()) == Aim { x: 0.25, y: 0.75 }
}

expect Aim { x: 0.9, y: 0.1 }.moved(0.5, -0.5) == Aim { x: 1.0, y: 0.0 }

test "following the coach a fifth of a second late stays on the screen, and beats the trial" {
  held = Contest(Hill.numbered(each(1..=20))).current_round()
  var flown = Jump(held.conditions)
  while flown.outcome is none {
    seen = flown.past.get(flown.past.size - 6) else flown.now
    advised = Aim.advised(seen, held.conditions)
    expect 0.0 < advised.x < 1.0 and 0.0 < advised.y < 1.0
    flown.advance(Control { ..advised.pose(), springs: not flown.now.is_on_inrun() })
  }

  expect flown.outcome?.landing == :telemark and flown.outcome?.wobbles == 0
  expect flown.now.position.x > held.trial.now.position.x
}
