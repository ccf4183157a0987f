fn jump_of(meters: F64, landing: Landing = :telemark, wobbles: Size = 0) -> Outcome {
  Outcome { distance: Distance.measure(meters), landing, wobbles }
}

test "a clean jump earns a point for each meter, and 60 for style" {
  expect jump_of(130.5).points() == 1905
  expect jump_of(40.0).points() == 1000
}

test "the judges take off points for the landing and for wobbles" {
  expect jump_of(120.0, landing: :two_footed).style_points() == 560
  expect jump_of(120.0, landing: :fall, wobbles: 3).style_points() == 441
  expect jump_of(120.0, wobbles: 500).style_points() == 510
}

fn listed(outcome: Outcome) -> Text {
  outcome.items().map(item => "{item.label} {points_label(item.points)}").join(", ")
}

test "a jump's points are listed by name, without any deduction of nothing" {
  expect listed(jump_of(128.5)) == "Distance 128.5, Style 60.0"
  expect listed(jump_of(132.0, landing: :two_footed))
    == "Distance 132.0, Style 60.0, Two-footed −4.0"
  expect listed(jump_of(128.0, wobbles: 1)) == "Distance 128.0, Style 60.0, Torn air −0.3"
  expect listed(jump_of(40.0, landing: :fall, wobbles: 500))
    == "Distance 40.0, Style 60.0, Fall −15.0, Torn air −9.0"
}

test "equal totals share a place, and the next place is skipped" {
  expect places([900, 1200, 900, 1200, 899]) == [3, 1, 3, 1, 5]
  expect places([0, 0, 0]) == [1, 1, 1]
  expect places([]).is_empty()
}

expect points_label(1389) == "138.9"
