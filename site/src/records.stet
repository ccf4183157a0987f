// The player's longest jump on each hill, which is kept in the browser.
import json { Json }
import storage
import ./rules/distance { Distance, HalfMeters }
import ./rules/hill { HillNumber }
import ./rules/scoring { Outcome }
import ./slots

data Records { half_meters_by_hill: Map<Int, HalfMeters> = Map() }
Records is Json

const records_key = "records"

live saved = storage.slot(records_key, Records {}, from_text: read_records)

// Records as they're saved, with each best still unread.
data Unread { half_meters_by_hill: List<json.RawJson> = [] }
Unread is Json

// Reads each best as though it had been saved alone, so that a damaged one spoils no other.
fn read_records(text: Str) -> Records? {
  var kept = Map<Int, HalfMeters>()
  for entry in (try json.try_decode<Unread>(text)).half_meters_by_hill {
    alone = json.encode(Unread { half_meters_by_hill: [entry] })
    sound = json.try_decode<Records>(alone) else continue
    for number, half_meters in sound.half_meters_by_hill {
      if HillNumber.of(number) is none { continue }
      kept[number] = max(half_meters, kept.get(number) else 0)
    }
  }

  Records { half_meters_by_hill: kept }
}

pub fn best_on(number: HillNumber) -> Distance? {
  Distance { half_meters: try @saved.value.half_meters_by_hill.get(number) }
}

// Returns whether the jump is a new best.
pub fn offer(number: HillNumber, outcome: Outcome) -> Bool {
  @saved.change(it => it.keep_if_best(number, outcome))
}

pub fn retry_save() {
  slots.retry_save(@saved, records_key, Records {}, read_records, Records.keep_longer)
}

// Each hill gets the longer of its two bests, so neither tab's is lost or shortened.
fn Records.keep_longer(edit self, other: Records) {
  spec before = old @half_meters_by_hill
  claim every hill: Int {
    @half_meters_by_hill.get(hill)
      == match (before.get(hill), other.half_meters_by_hill.get(hill)) {
        (some(one), some(another)) => some(max(one, another))
        (one, none) => one
        (none, another) => another
      }
  }

  for hill, best in other.half_meters_by_hill {
    @half_meters_by_hill[hill] = max(best, @half_meters_by_hill.get(hill) else 0)
  }
}

// As on a real hill, a fall sets no record. Only a longer jump replaces a best, and only on its own
// hill, so none is lost or shortened.
fn Records.keep_if_best(edit self, number: HillNumber, outcome: Outcome) -> Bool {
  spec before = old @half_meters_by_hill
  spec flown = outcome.distance.half_meters
  claim result == (outcome.landing != :fall and flown > (before.get(number) else 0))
  claim every hill: Int {
    @half_meters_by_hill.get(hill)
      == if result and hill == number { some(flown) } else { before.get(hill) }
  }

  to_beat = @half_meters_by_hill.get(number) else 0
  if outcome.landing == :fall or outcome.distance.half_meters <= to_beat { return false }
  @half_meters_by_hill[number] = outcome.distance.half_meters
  true
}
