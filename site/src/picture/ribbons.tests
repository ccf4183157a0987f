import ../rules/wing { Surface }

// The furthest that the nearest ribbon strays from its place beside a level wing.
fn stray(wing: Wing) -> F64 {
  face = face_of(wing)
  var furthest = 0.0
  for point in course(wing, 0.0, 0.0) {
    if face.front - face.length < point.x < face.front {
      furthest = max(furthest, (point.y * face.side - face.gap).abs())
    }
  }

  furthest
}

test "a ribbon lies along its wing until the air tears away" {
  wing = Wing { surface: each(Surface.all), pitch: 0.0, attack: 29.0 }
  expect stray(wing) < 0.02
  expect stray(Wing { ..wing, torn: 1.0 }) > 0.5
}
