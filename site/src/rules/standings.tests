test "a rank is joint just when somebody else has the same total" {
  table = Standings([80, 100, 45, 80, 40, 45])
  expect Jumper.all.map(jumper => table.rank_of(jumper).label())
    == ["joint 2nd", "1st", "joint 4th", "joint 2nd", "6th", "joint 4th"]
}
