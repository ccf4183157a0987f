const hill = Hill { number: 1, name: "Test", k_point: 120 }

test "hills differ in name and size" {
  hills = List.filled_by(30, i => Hill.numbered(i + 1))
  expect Set.of(hills.map(each_hill => each_hill.name)).size > 20
  expect Set.of(hills.map(each_hill => each_hill.k_point)).size > 5
}

test "a distance agrees with a tape that's laid along the snow" {
  var tape = 0.0
  for x in 1..=220 {
    tape += (hill.snow_at(F64(x)) - hill.snow_at(F64(x - 1))).length()
    expect hill.meters_at(F64(x)).is_near(tape, 0.01)
    expect hill.x_at(tape).is_near(F64(x), 0.01)
  }
}

test "a lower gate is further down the inrun" {
  gate = each(2..=20)
  expect hill.snow_height(hill.gate_x(gate - 1)) < hill.snow_height(hill.gate_x(gate))
}

test "the table slopes at 11 degrees, right up to the lip, and the outrun is level" {
  expect hill.snow_degrees(-0.001).round() == -11.0
  expect hill.snow_degrees(200.0) == 0.0
}
