import ./hill { HillNumber }

fn places(wind: Wind) -> List<(Int, Int)> { wind.pockets.map(pocket => (pocket.x, pocket.radius)) }

test "a hill keeps its pockets from round to round, and they never overlap" (number: HillNumber) {
  hill = Hill.numbered(number)
  pockets = Wind.for_round(hill, 0).pockets
  expect pockets.size >= 2
  expect places(Wind.for_round(hill, 0)) == places(Wind.for_round(hill, 2))
  for i in 1..pockets.size {
    expect pockets[i - 1].x + pockets[i - 1].radius <= pockets[i].x - pockets[i].radius
  }
}

test "hills of the same size have their own pockets" {
  hill = Hill.numbered(1)
  expect places(Wind.for_round(hill, 0)) != places(Wind.for_round(Hill { ..hill, number: 2 }, 0))
}

test "a headwind blows up the slope, and a pocket fades to nothing at its edges" {
  expect Wind { headwind: 50 }.at(0.0) == Vector { x: -0.4, y: 0.3 }
  wind = Wind { pockets: [Pocket { x: 40, radius: 8, rise: 300 }] }
  expect wind.at(40.0) == Vector { y: 3.0 }
  expect wind.at(44.0).y == 1.6875
  expect wind.at(31.0).y == 0.0 and wind.at(48.0).y == 0.0
}

test "the wind is described by where it comes from" {
  expect Wind { headwind: 70 }.label() == "0.7 m/s ahead"
  expect Wind { headwind: -20 }.label() == "0.2 m/s behind"
  expect Wind {}.label() == "Calm"
}
