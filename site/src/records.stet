// The player's longest jump on each hill, which is kept in the browser.
import json { Json }
import storage
import ./rules/distance { Distance, HalfMeters }
import ./rules/hill { HillNumber }
import ./rules/scoring { Outcome }

data Records { half_meters_by_hill: Map<Int, HalfMeters> = Map() }
Records is Json

live saved = storage.slot("records", Records {})

pub fn best_on(number: HillNumber) -> Distance? {
  Distance { half_meters: try @saved.value.half_meters_by_hill.get(number) }
}

// Returns whether the jump is a new best. As on a real hill, a fall sets no record.
pub fn offer(number: HillNumber, outcome: Outcome) -> Bool {
  if outcome.landing == :fall { return false }
  @saved.change(it => {
    edit best = it.half_meters_by_hill.get_or_insert(number, 0)
    is_better = outcome.distance.half_meters > best
    if is_better { best = outcome.distance.half_meters }
    is_better
  })
}
