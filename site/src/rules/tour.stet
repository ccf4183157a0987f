// A tour: contests on four hills in a row, which give tour points by place.
import ./contest { Contest, is_in_reach, round_count }
import ./distance { Distance, tape_half_meters }
import ./hill { Hill, HillNumber, last_hill_number }
import ./jump { Jump }
import ./jumpers { Jumper }
import ./round { Round }
import ./scoring { Outcome, Tenths }
import ./standings { Standings }

pub const hill_count = 4

// The hill that's so many steps on from `first`.
pub fn hill_after(first: HillNumber, steps: Size) -> HillNumber {
  claim if first + steps <= 9999 { result == first + steps }
  claim if first + steps > 9999 and steps <= 9999 { result == first + steps - 9999 }

  (first - 1 + steps) % last_hill_number + 1
}

// There are six jumpers, so there's no place after sixth.
table points_for(place: Int) -> Int {
  1    => 100
  2    => 80
  3    => 60
  4    => 50
  5    => 45
  else => 40
}

// A tour has its first hill's number. The last of `contests` is the one that's being flown, or has
// just been.
pub type Tour { pub readonly number: HillNumber, pub readonly contests: List<Contest> }
  claim 1 <= @contests.size <= hill_count
  claim every i, contest in @contests { contest.hill == Hill.numbered(hill_after(@number, i)) }
  // No hill is left unfinished.
  claim every i in 1..@contests.size { @contests[i - 1].is_over() }

pub fn Tour.new(number: HillNumber) -> Tour {
  claim result.number == number and result.contests.size == 1
  claim result.contests[0].rounds.size == 1 and not result.contests[0].rounds[0].is_over()

  Tour { number, contests: [Contest(Hill.numbered(number))] }
}

pub fn Tour.hills(self) -> List<Hill> {
  List.filled_by(hill_count, i => Hill.numbered(hill_after(@number, i)))
}

// The tour that starts on the hill after this one's last.
pub fn Tour.next_number(self) -> HillNumber { hill_after(@number, hill_count) }

pub fn Tour.current_contest(self) -> read Contest { @contests[@contests.size - 1] }

pub fn Tour.current_round(self) -> read Round { @current_contest().current_round() }

pub fn Tour.finished_count(self) -> Size {
  if @current_contest().is_over() { @contests.size } else { @contests.size - 1 }
}

pub fn Tour.is_over(self) -> Bool {
  claim result == (@contests.size == 4 and every contest in @contests { contest.is_over() })

  @finished_count() == hill_count
}

// Takes the player's jump just when the contest on the current hill does.
pub fn Tour.record(edit self, flown: Jump) -> Bool {
  spec last = old @contests.size - 1
  spec rounds = old @contests[last].rounds
  spec round = rounds[rounds.size - 1]
  spec is_fair = flown.conditions == round.conditions and flown.outcome is not none
  claim result == (is_fair and not round.is_over())
  claim if not result { identical(self, old self) }

  // The jump is added to the current round, and no other hill or round changes.
  claim @number == old @number and @contests.size == last + 1
  claim identical(@contests[..last], old @contests[..last])
  claim @contests[last].rounds.size == rounds.size
  claim identical(@contests[last].rounds[..rounds.size - 1], rounds[..rounds.size - 1])
  claim if result {
    identical(@contests[last].rounds[rounds.size - 1].jumps, round.jumps + [flown])
  }

  // A clean last jump wins the tour just when the briefing's reckoning said that it would.
  claim if result and @is_over() and flown.outcome is some(marks) and marks.style_points() == 600 {
    @is_won() == (old self).is_won_by(marks.distance)
  }

  spec before = self
  if not @contests[@contests.size - 1].record(flown) { return false }
  proof if @is_over() and flown.outcome is some(marks) and marks.style_points() == 600 {
    ends_as_reckoned(before, self, marks.distance)
  }

  true
}

// Begins the next round, on the next hill if this one is finished. It does nothing until the player
// has jumped, or after the last hill.
pub fn Tour.begin_next_round(edit self) {
  spec last = old @contests.size - 1
  spec before = old @contests[last]
  claim if old @is_over() or not before.current_round().is_over() {
    identical(self, old self)
  } else if before.is_over() {
    @contests.size == last + 2
      and @current_contest().rounds.size == 1
      and not @current_round().is_over()
  } else {
    @contests.size == last + 1
      and @current_contest().rounds.size == before.rounds.size + 1
      and not @current_round().is_over()
  }

  // The rounds so far stay as they were.
  claim @number == old @number and identical(@contests[..last], old @contests[..last])
  claim identical(@contests[last].rounds[..before.rounds.size], before.rounds)

  if not @current_contest().is_over() {
    @contests[@contests.size - 1].begin_next_round()
  } else if @contests.size < hill_count {
    @contests.push(Contest(Hill.numbered(hill_after(@number, @contests.size))))
  }
}

// The tour points that a jumper's place in a contest is worth.
pub fn points_from(contest: Contest, jumper: Jumper) -> Int {
  claim result == [100, 80, 60, 50, 45, 40][contest.place_of(jumper) - 1]

  points_for(contest.place_of(jumper))
}

pub proof fn a_better_total_earns_more(contest: Contest, a: Jumper, b: Jumper) {
  claim (contest.total_of(a) == contest.total_of(b))
    == (points_from(contest, a) == points_from(contest, b))
  claim (contest.total_of(a) > contest.total_of(b))
    == (points_from(contest, a) > points_from(contest, b))
}

pub fn Tour.total_of(self, jumper: Jumper) -> Int {
  // Each finished hill counts once, and one that's under way counts for nothing.
  claim result
    == @contests.sum(contest => if contest.is_over() { points_from(contest, jumper) } else { 0 })

  @contests[..@finished_count()].sum(contest => points_from(contest, jumper))
}

pub fn Tour.place_of(self, jumper: Jumper) -> Int {
  claim result == 1 + Jumper.all.count(other => @total_of(other) > @total_of(jumper))

  scoring.places(Jumper.all.map(other => @total_of(other)))[Int(jumper)]
}

// A shared win is a win.
pub fn Tour.is_won(self) -> Bool {
  claim result == (@is_over() and every rival: Jumper { @total_of(rival) <= @total_of(:you) })

  @is_over() and @place_of(:you) == 1
}

pub fn Tour.standings(self) -> Standings {
  claim every row in result.rows {
    row.total == @total_of(row.jumper) and row.place == @place_of(row.jumper)
  }

  Standings(Jumper.all.map(jumper => @total_of(jumper)))
}

// What the player's last jump has to be, with full marks for style, to leave them first.
pub type Target = any_jump | at_least(Distance) | out_of_reach

// There's a target just in the last round on the last hill. The player's jump doesn't move it.
pub fn Tour.target(self) -> Target? {
  claim (result is not none) == (@contests.size == 4 and @current_contest().rounds.size == 3)
  claim if result == :any_jump { @is_won_by(Distance { half_meters: 0 }) }
  claim if result is some(:at_least(needed)) {
    0 < 4 * needed.half_meters <= 5 * 2 * @current_contest().hill.k_point
      and @is_won_by(needed)
      and every shorter: Distance {
        if shorter.half_meters < needed.half_meters { not @is_won_by(shorter) }
      }
  }

  claim if result == :out_of_reach {
    every distance: Distance {
      if 4 * distance.half_meters <= 5 * 2 * @current_contest().hill.k_point {
        not @is_won_by(distance)
      }
    }
  }

  if @contests.size < hill_count or @current_contest().rounds.size < round_count { return none }

  for half_meters in 0..=tape_half_meters {
    distance = Distance { half_meters }
    if not is_in_reach(distance, @current_contest().hill) { break }
    if @is_won_by(distance) {
      return if half_meters == 0 { :any_jump } else { :at_least(distance) }
    }
  }

  :out_of_reach
}

// Whether a clean last jump of this length leaves nobody ahead of the player. It can take points
// from a rival, as well as earn them.
fn Tour.is_won_by(self, distance: Distance) -> Bool {
  Jumper.all.all(rival => @total_with(distance, rival) <= @total_with(distance, :you))
}

// A jumper's tour total, if the current hill ended with a clean jump of this length.
fn Tour.total_with(self, distance: Distance, jumper: Jumper) -> Int {
  earlier = @contests[..@contests.size - 1].sum(contest => points_from(contest, jumper))
  earlier + points_for(place_with(@current_contest(), distance, jumper))
}

fn place_with(last: Contest, distance: Distance, jumper: Jumper) -> Int {
  own = score_with(last, distance, jumper)
  1 + Jumper.all.count(other => score_with(last, distance, other) > own)
}

fn score_with(last: Contest, distance: Distance, jumper: Jumper) -> Tenths {
  if jumper != :you { return last.total_of(jumper) }
  carried = last.total_of(:you) - last.current_round().points_of(:you)
  carried + Outcome { distance, landing: :telemark, wobbles: 0 }.points()
}

proof fn ends_as_reckoned(before: Tour, after: Tour, distance: Distance) {
  require after.is_over() and before.contests.size == 4
  require identical(after.contests[..3], before.contests[..3])
  require every jumper: Jumper {
    after.current_contest().total_of(jumper)
      == score_with(before.current_contest(), distance, jumper)
  }

  claim after.is_won() == before.is_won_by(distance)

  prove every jumper: Jumper {
    after.current_contest().place_of(jumper)
      == place_with(before.current_contest(), distance, jumper)
  }

  prove every jumper: Jumper {
    after.total_of(jumper)
      == after.contests[..3].sum(contest => points_from(contest, jumper))
        + points_from(after.current_contest(), jumper)
  }

  prove every jumper: Jumper {
    after.total_of(jumper) == before.total_with(distance, jumper)
  }
}

pub proof fn flying_further_never_loses_the_tour(
  circuit: Tour,
  enough: Distance,
  further: Distance,
) {
  require circuit.is_won_by(enough) and further.half_meters >= enough.half_meters
  claim circuit.is_won_by(further)

  last = circuit.current_contest()
  prove score_with(last, further, :you) >= score_with(last, enough, :you)
  prove place_with(last, further, :you) <= place_with(last, enough, :you)
  prove every rival: Jumper {
    rival == :you or place_with(last, further, rival) >= place_with(last, enough, rival)
  }
}
