import json { Json }
import storage

// Saves what a slot holds, if its last save failed. Such a slot stops following other tabs, and
// once one of them has saved, it can only be saved by `set`, which replaces their work. So this
// reads what's saved now, by the slot's own key, default and reader, and has `join` add the held
// value to that.
pub fn retry_save<T: Json + Copy + Owned>(
  slot: storage.slot<T>,
  key: Str,
  take default: T,
  from_text: fn(Str) -> T?,
  join: fn(edit T, T),
) {
  if not slot.has_failed { return }
  var newest = from_text(Storage.get(:local, key) else "") else default
  join(edit newest, slot.value)
  slot.set(newest)
}
