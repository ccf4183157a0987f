// How many tours the player has finished and won. It's saved apart from the tour, and outlasts it.
import json { Json }
import storage
import ./slots

// Each tour is kept by its id, so that no reload or second tab can count it again.
data Tally { is_won_by_tour: Map<Text, Bool> = Map() }
Tally is Json

const tally_key = "finished tours"

live saved = storage.slot(tally_key, Tally {})

pub live finished = @saved.value.is_won_by_tour.size
pub live won = @saved.value.is_won_by_tour.count((_, is_won) => is_won)

pub fn count(id: Str, is_won: Bool) { @saved.change(it => it.add(id, is_won)) }

pub fn retry_save() {
  slots.retry_save(@saved, tally_key, Tally {}, json.try_decode<Tally>, Tally.add_all)
}

fn Tally.add_all(edit self, other: Tally) {
  for id, is_won in other.is_won_by_tour { @add(id, is_won) }
}

fn Tally.add(edit self, id: Str, is_won: Bool) {
  spec before = old @is_won_by_tour
  claim if before.has(id) {
    identical(self, old self)
  } else {
    @is_won_by_tour.size == before.size + 1 and @is_won_by_tour.get(id) == is_won
  }

  claim every other, was_won in before { @is_won_by_tour.get(other) == was_won }

  if not @is_won_by_tour.has(id) { @is_won_by_tour[id] = is_won }
}
