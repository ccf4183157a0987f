// One round: the jury's ruling, and a jump for everyone who has gone.
import ./distance { Distance }
import ./flight { Conditions }
import ./hill { Gate, Hill, lowest_gate }
import ./jump { Jump }
import ./jumpers { Jumper, rival_count }
import ./jury
import ./scoring { Outcome, Tenths }
import ./wind { Wind }

pub type Round {
  pub readonly conditions: Conditions,
  // Where the gate stood before the jury met, and how far its trial from there went.
  pub readonly first_gate: Gate,
  pub readonly first_trial: Distance,
  // The jury's last trial, from the gate that it settled on.
  pub readonly trial: Jump,
  // These are in starting order.
  pub readonly jumps: List<Jump>,
}
  // Everyone gets the same gate and wind, which are those that the jury tried.
  claim every flown in @jumps {
    flown.conditions == @conditions and flown.outcome is not none
  }
  claim @trial.conditions == @conditions
  claim rival_count <= @jumps.size <= rival_count + 1
  // The gate is the jury's choice, and the two trials are those that it ruled on.
  claim @conditions.gate == jury.choose_gate(@conditions.hill, @first_gate, @conditions.wind)
  claim @first_trial == jury.trial_distance(@conditions.hill, @first_gate, @conditions.wind)
  claim identical(@trial, jury.trial_pilot.fly(@conditions))
  // The gate has come down just when the first trial passed the K point, as the briefing says.
  claim (@conditions.gate < @first_gate)
    == (@first_trial.half_meters > 2 * @conditions.hill.k_point and @first_gate > lowest_gate)
  // Nobody loses speed without cause: each gate that was given up had a trial past the K point.
  claim every gate: Gate {
    if @conditions.gate < gate <= @first_gate {
      jury.trial_distance(@conditions.hill, gate, @conditions.wind).half_meters
        > 2 * @conditions.hill.k_point
    }
  }
  // Nobody follows a trial that passed the K point, while there's a lower gate.
  claim @trial.outcome is some(last)
    and (last.distance.half_meters <= 2 * @conditions.hill.k_point
      or @conditions.gate == lowest_gate)

// Holds the jury's trials and the rivals' jumps, which leaves the player at the gate.
pub fn Round.new(hill: Hill, index: Int, first_gate: Gate) -> Round {
  claim result.conditions.hill == hill and not result.is_over()
  claim result.first_gate == first_gate and result.conditions.wind == Wind.for_round(hill, index)
  claim result.conditions.gate == jury.choose_gate(hill, first_gate, result.conditions.wind)
  claim result.conditions.gate <= first_gate

  wind = Wind.for_round(hill, index)
  conditions = Conditions { hill, gate: jury.choose_gate(hill, first_gate, wind), wind }
  Round {
    conditions,
    first_gate,
    first_trial: jury.trial_distance(hill, first_gate, wind),
    trial: jury.trial_pilot.fly(conditions),
    jumps: jumpers.rival_pilots(hill, index).map(pilot => pilot.fly(conditions)),
  }
}

pub fn Round.is_over(self) -> Bool {
  // A round waits for the player, and for nobody else.
  claim every jumper: Jumper {
    (@outcome_of(jumper) is none) == (jumper == :you and not result)
  }

  @jumps.size > rival_count
}

// Counts the player's jump, unless it's a second one, unfinished or flown in other conditions.
pub fn Round.record(edit self, flown: Jump) -> Bool {
  spec is_fair = flown.conditions == old @conditions and flown.outcome is not none
  claim result == (is_fair and not old @is_over())
  claim identical(@jumps, if result { old @jumps + [flown] } else { old @jumps })
  claim identical(self, Round { ..old self, jumps: @jumps })

  if @is_over() or flown.outcome is none or flown.conditions != @conditions { return false }
  @jumps.push(flown)
  true
}

pub fn Round.outcome_of(self, jumper: Jumper) -> Outcome? { @jumps.get(Int(jumper))?.outcome }

// Someone who hasn't jumped has no points yet.
pub fn Round.points_of(self, jumper: Jumper) -> Tenths { @outcome_of(jumper)?.points() else 0 }
