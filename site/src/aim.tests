test "right leans forward, and up raises the skis" {
  expect Aim { x: 1.0, y: 0.0 }.pose() == Control { body: -10.0, skis: 45.0 }
  expect Aim { x: 0.0, y: 1.0 }.pose() == Control { body: 85.0, skis: -35.0 }
}

test "a pose is drawn where the pointer has to go for it" {
  expect Aim.of_pose(Aim { x: 0.25, y: 0.75 }.pose()) == Aim { x: 0.25, y: 0.75 }
}

expect Aim { x: 0.9, y: 0.1 }.moved(0.5, -0.5) == Aim { x: 1.0, y: 0.0 }
