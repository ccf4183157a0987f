import ./hill { HillNumber }

const k120 = Hill { number: 1, name: "Test", k_point: 120 }

test "landing on the K point isn't too far, and half a meter past it is" {
  expect not is_too_far(Distance.measure(120.0), k120)
  expect is_too_far(Distance.measure(120.5), k120)
}

test "the gate stays in a tailwind, and comes down further the stronger the headwind" {
  gates = [-200, 100, 300].map(headwind => choose_gate(k120, 14, Wind { headwind }))
  expect 14 == gates[0] and gates[0] > gates[1] > gates[2]
}

test "in a gale the jury stops at the lowest gate" {
  expect choose_gate(k120, 14, Wind { headwind: 1500 }) == 1
}

test "in a hill's own weather the jury has gates to spare" (number: HillNumber) {
  seeded = Hill.numbered(number)
  expect choose_gate(seeded, opening_gate, Wind.for_round(seeded, each(0..3))) >= 7
}
