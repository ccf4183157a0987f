// A jump as it's saved. Ticks have a fixed length, so the same controls fly the same jump again.
import json { Json }
import ./flight { Conditions, Control }
import ./jump { Jump }
import ./scoring { Tenths }

// The controls, and for how many ticks they stayed so. A tour has thousands, so the names are
// short.
pub data Move { body: F64, skis: F64, springs: Bool, ticks: Size }

pub Move is Json {
  body as "b"
  skis as "s"
  springs as "up"
  ticks as "t"
}

fn Move.control(self) -> Control { Control { body: @body, skis: @skis, springs: @springs } }

// `points` is what the jump earned, once it has landed.
pub data Moves { all: List<Move>, points: Tenths? }
pub Moves is Json

pub fn Moves.new() -> Moves { Moves { all: [], points: none } }

// Notes that `flown` has just gone so many ticks further with this control.
pub fn Moves.add(edit self, control: Control, ticks: Size, flown: Jump) {
  @points = flown.outcome?.points()
  if @all.last()?.control() == control {
    @all[@all.size - 1].ticks += ticks
  } else {
    @all.push(Move { body: control.body, skis: control.skis, springs: control.springs, ticks })
  }
}

// Gives none if the moves have been damaged, so that they run past the landing or earn other
// points.
pub fn Moves.replay(self, conditions: Conditions) -> Jump? {
  claim if result is some(flown) {
    flown.conditions == conditions and flown.outcome?.points() == @points
  }

  var flown = Jump(conditions)
  for move in @all {
    for _ in 0..move.ticks {
      if flown.outcome is not none { return none }
      flown.advance(move.control())
    }
  }

  if flown.outcome?.points() == @points { flown } else { none }
}
