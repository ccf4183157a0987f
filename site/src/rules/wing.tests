// Skis that have been held level for a second, in air that meets them at `attack`.
fn skis_at(attack: F64) -> Wing {
  Wing { surface: :skis, pitch: 0.0 }.turned(0.0, -attack, 1.0)
}

test "lift grows up to the limit, and is lost past it" {
  expect skis_at(15.0).lift() == 0.625
  expect skis_at(30.0).lift() == 1.0
  expect skis_at(30.5).lift() == 0.65 and skis_at(30.5).drag() > skis_at(30.0).drag()
}

test "the airflow tells how near the limit a wing is" {
  airflows = [5.0, 20.0, 24.0, 30.0, 30.5].map(attack => skis_at(attack).airflow())
  expect airflows == [:slack, :clinging, :edge, :edge, :torn]
}

test "torn air takes a moment to cling again" {
  expect skis_at(35.0).turned(0.0, -28.0, 0.1).airflow() == :torn
  expect skis_at(35.0).turned(0.0, -28.0, 0.3).airflow() == :edge
}
