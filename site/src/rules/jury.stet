// The jury sends a careful jumper down before each round. If even that one passes the K point, a
// bold one would land where the hill has flattened, so the gate comes down.
import ./distance { Distance }
import ./flight { Conditions }
import ./hill { Gate, Hill, lowest_gate }
import ./pilot { Pilot }
import ./wind { Wind }

pub const opening_gate: Gate = 14
pub const trial_pilot = Pilot { margin: 7.0 }

pub fn trial_distance(hill: Hill, gate: Gate, wind: Wind) -> Distance {
  trial = trial_pilot.fly(Conditions { hill, gate, wind })
  trial.outcome?.distance else panic("a computer jumper flies until it lands")
}

// Lowers the gate a step at a time, with a fresh trial from each.
pub fn choose_gate(hill: Hill, from: Gate, wind: Wind) -> Gate {
  spec limit = 2 * hill.k_point

  // The gate never goes up, and it comes down only from a gate whose trial went too far.
  claim result <= from
  claim every gate: Gate {
    if result < gate <= from { trial_distance(hill, gate, wind).half_meters > limit }
  }

  // Nobody is sent from a gate whose trial went too far, while there's a lower one.
  claim result == lowest_gate or trial_distance(hill, result, wind).half_meters <= limit

  var gate = from
  while gate > lowest_gate and is_too_far(trial_distance(hill, gate, wind), hill) { gate -= 1 }
  gate
}

fn is_too_far(distance: Distance, hill: Hill) -> Bool { distance.half_meters > 2 * hill.k_point }
