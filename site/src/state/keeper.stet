// A value in the browser's storage, which may be full.
import json { Json }
import page { StorageArea }
import storage

// `slot` does the saving, and has the same key, default and area. It's the caller's own, since Stet
// only checks a saved type where its key is written out.
pub helper keeper<T: Json + Copy + Owned + Equal>(
  slot: storage.slot<T>,
  key: Str,
  default: T,
  area: StorageArea,
) {
  // A slot whose save has failed goes on showing that change. This one never saves.
  live reader = storage.slot(key, default, area: area)

  // What the tab shows, and what a reload would give.
  pub live value = slot.value
  pub live stored = @reader.value

  pub live is_unreadable = @reader.is_unreadable
  pub live has_stored_any = @reader.found is not none

  pub fn change<R: Owned>(make_change: pure fn(edit T) -> R) -> R {
    outcome = slot.change(make_change)
    @reader.read_again()
    outcome
  }
}
