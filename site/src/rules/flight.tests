import ./wind { Pocket }

const still_air = Conditions {
  hill: Hill { number: 1, name: "Test", k_point: 120 },
  gate: 12,
  wind: Wind {},
}

// How far someone flies who holds both wings `margin` degrees short of their limits, and tries to
// spring on every tick from `springs_from` on.
fn meters(conditions: Conditions, margin: F64 = 5.0, springs_from: F64 = 0.0) -> F64 {
  var motion = at_gate(conditions)
  while not motion.has_landed(conditions.hill) {
    base = motion.through(conditions.wind).degrees() - margin
    springs = motion.position.x >= springs_from
    motion = motion.next(conditions, Control { body: base + 48.0, skis: base + 30.0, springs })
  }

  conditions.hill.meters_at(motion.position.x)
}

test "the longest flight is just short of losing lift" {
  flown = [20.0, 12.0, 6.0, 3.0, 0.5].map(margin => meters(still_air, margin: margin))
  expect flown == flown.sorted()
  expect meters(still_air, margin: -0.5) < meters(still_air, margin: 12.0)
}

test "a lower gate gives a shorter flight" {
  gate = each(2..=20)
  expect meters(Conditions { ..still_air, gate: gate - 1 })
    < meters(Conditions { ..still_air, gate })
}

test "a headwind and a pocket of rising air each add distance" {
  pocket = Pocket { x: 40, radius: 8, rise: 300 }
  wind = each(Wind { headwind: 100 }, Wind { pockets: [pocket] })
  expect meters(Conditions { ..still_air, wind }) > meters(still_air) + 1.0
}

test "a spring is best at the lip, and an early or a late one is better than none" {
  mistimed = meters(still_air, springs_from: each(-3.0, 3.0))
  expect meters(still_air, springs_from: 999.0) < mistimed < meters(still_air)
}

test "springing all the way down the inrun gains next to nothing" {
  expect meters(still_air, springs_from: -999.0) < meters(still_air, springs_from: 999.0) + 0.5
}

test "rising air tears the flow from a pose that held in still air" {
  gliding = Motion {
    position: Vector { x: 40.0 },
    velocity: Vector.toward(-20.0) * 26.0,
    body: Wing { surface: :body, pitch: 26.0 },
    skis: Wing { surface: :skis, pitch: 8.0 },
  }

  pose = Control { body: 26.0, skis: 8.0 }
  wind = Wind { pockets: [Pocket { x: 40, radius: 8, rise: 300 }] }
  expect gliding.next(still_air, pose).skis.airflow() == :edge
  expect gliding.next(Conditions { ..still_air, wind }, pose).skis.airflow() == :torn
}

test "a spring is perfect up to a meter either side of the lip" {
  offsets: List<F64?> = [-1.01, -1.0, 1.0, 1.01, none]
  springs = offsets.map(sprang_at => Motion { ..at_gate(still_air), sprang_at }.spring())
  expect springs == [:early, :perfect, :perfect, :late, :missed]
}
