test "a distance is rounded down to a half meter" {
  expect Distance.measure(120.0).label() == "120.0 m"
  expect Distance.measure(120.49).label() == "120.0 m"
  expect Distance.measure(120.5).label() == "120.5 m"
  expect Distance.measure(120.99).label() == "120.5 m"
}

test "a distance stays on the tape" {
  expect Distance.measure(-3.0).label() == "0.0 m"
  expect Distance.measure(5000.0).label() == "1000.0 m"
}
