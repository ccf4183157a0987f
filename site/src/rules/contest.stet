// A contest of several rounds on one hill, and its standings.
import ./distance { Distance }
import ./hill { Hill }
import ./jump { Jump }
import ./jumpers { Jumper }
import ./jury
import ./round { Round }
import ./scoring { Outcome, Tenths }
import ./standings { Standings }
import ./wind { Wind }

pub const round_count = 3

// The last of `rounds` is the one that's being flown, or has just been.
pub type Contest { pub readonly hill: Hill, pub readonly rounds: List<Round> }
  claim 1 <= @rounds.size <= round_count
  claim every held in @rounds { held.conditions.hill == @hill }
  // No round is skipped, and the gate never goes back up.
  claim every i in 1..@rounds.size {
    @rounds[i - 1].is_over() and @rounds[i].conditions.gate <= @rounds[i - 1].conditions.gate
  }
  // Each round starts from the gate that the last one used, so only a jury can move it.
  claim @rounds[0].first_gate == jury.opening_gate
  claim every i in 1..@rounds.size { @rounds[i].first_gate == @rounds[i - 1].conditions.gate }
  // The hill and the round alone decide the wind.
  claim every i, held in @rounds { held.conditions.wind == Wind.for_round(@hill, i) }

pub fn Contest.new(hill: Hill) -> Contest {
  claim result.hill == hill and result.rounds.size == 1 and not result.rounds[0].is_over()

  Contest { hill, rounds: [Round(hill, 0, jury.opening_gate)] }
}

pub fn Contest.current_round(self) -> read Round { @rounds[@rounds.size - 1] }

pub fn Contest.is_over(self) -> Bool {
  claim result == (@rounds.size == 3 and every held in @rounds { held.is_over() })

  @rounds.size == round_count and @current_round().is_over()
}

pub fn Contest.has_counted_jump(self) -> Bool {
  claim result == any held in @rounds { held.outcome_of(:you) is not none }

  // Without one, the player has no round and no points to lose.
  claim result or (@rounds.size == 1 and @total_of(:you) == 0)

  @rounds[0].is_over()
}

pub fn Contest.record(edit self, flown: Jump) -> Bool {
  spec last = old @rounds.size - 1
  spec held = old @rounds[last]
  spec is_fair = flown.conditions == held.conditions and flown.outcome is not none
  claim result == (is_fair and not held.is_over())
  claim if not result { identical(self, old self) }

  // The jump is added to the current round, and nothing else changes.
  claim @hill == old @hill and @rounds.size == last + 1
  claim identical(@rounds[..last], old @rounds[..last])
  claim @rounds[last].conditions == held.conditions
  claim if result { identical(@rounds[last].jumps, held.jumps + [flown]) }

  // Its points go to the player alone.
  claim every jumper: Jumper {
    earned = if result and jumper == :you and flown.outcome is some(marks) {
      marks.points()
    } else {
      0
    }

    @total_of(jumper) == (old self).total_of(jumper) + earned
  }

  @rounds[@rounds.size - 1].record(flown)
}

// Does nothing until the player has jumped, or after the last round.
pub fn Contest.begin_next_round(edit self) {
  spec count = old @rounds.size
  claim if count < round_count and old @rounds[count - 1].is_over() {
    @rounds.size == count + 1 and not @rounds[count].is_over()
  } else {
    identical(self, old self)
  }

  // The rounds so far stay as they were, and the player carries their total over.
  claim @hill == old @hill and identical(@rounds[..count], old @rounds)
  claim @total_of(:you) == old @total_of(:you)

  if not @current_round().is_over() or @is_over() { return }
  @rounds.push(Round(@hill, @rounds.size, @current_round().conditions.gate))
}

pub fn Contest.total_of(self, jumper: Jumper) -> Tenths {
  // Each of the jumper's own jumps counts once.
  claim result == @rounds.sum(held => held.jumps.get(Int(jumper))?.outcome?.points() else 0)

  @rounds.sum(held => held.points_of(jumper))
}

// How far the player has to fly in this round to lead outright, with full marks for style.
pub fn Contest.distance_to_lead(self) -> Distance? {
  spec earlier = @rounds[..@rounds.size - 1].sum(held => held.points_of(:you))
  claim every distance: Distance {
    total = earlier + Outcome { distance, landing: :telemark, wobbles: 0 }.points()
    leads = every rival: Jumper { rival == :you or total > @total_of(rival) }
    leads == (result is some(needed) and distance.half_meters >= needed.half_meters)
  }

  best_rival =
    try Jumper.all.filter(jumper => jumper != :you).map(jumper => @total_of(jumper)).max()
  carried = @total_of(:you) - @current_round().points_of(:you)
  scoring.distance_to_beat(best_rival - carried)
}

// The distance to lead, unless it's more than a quarter past the K point.
pub fn Contest.lead_in_reach(self) -> Distance? {
  claim every distance: Distance {
    (result == distance)
      == (@distance_to_lead() == distance and 4 * distance.half_meters <= 5 * 2 * @hill.k_point)
  }

  needed = try @distance_to_lead()
  if is_in_reach(needed, @hill) { needed } else { none }
}

pub fn is_in_reach(needed: Distance, hill: Hill) -> Bool {
  2 * needed.half_meters <= 5 * hill.k_point
}

pub fn Contest.place_of(self, jumper: Jumper) -> Int {
  claim result == 1 + Jumper.all.count(other => @total_of(other) > @total_of(jumper))
  claim 1 <= result <= 6

  scoring.places(Jumper.all.map(other => @total_of(other)))[Int(jumper)]
}

pub fn Contest.standings(self) -> Standings {
  spec all_totals = Jumper.all.map(jumper => @total_of(jumper))
  claim every row in result.rows { row.total == @total_of(row.jumper) }
  claim every row in result.rows {
    row.place == 1 + all_totals.count(other => other > row.total)
  }

  Standings(Jumper.all.map(jumper => @total_of(jumper)))
}
