// What the browser refused to save is held in this tab, until a later try finds room.
import ./records
import ./tally

// A slot whose save has failed stops following other tabs. Once one of them has saved, it can only
// be saved by `set`, which replaces their work. So each of these reads that, and adds to it.
pub fn retry() {
  records.retry_save()
  tally.retry_save()
}
