// A value in the browser's storage, which may be full.
import json { Json }
import page { StorageArea }
import storage

// Changes that couldn't be stored: what the storage had then, and what the tab made of that.
pub data Draft<T> { before: T, after: T }

// `slot` does the saving, and has the same key, default and area. It's the caller's own, since Stet
// only checks a saved type where its key is written out.
//
// If another tab saves while this one has a draft, that tab's value is taken. `on.overtaken` gets
// the draft, to `hold` whatever of it is still wanted.
pub helper keeper<T: Json + Copy + Owned + Equal>(
  slot: storage.slot<T>,
  key: Str,
  default: T,
  area: StorageArea,
  on.overtaken: Draft<T>,
) {
  // A slot whose save has failed stops hearing other tabs. This one never saves.
  live reader = storage.slot(key, default, area: area, on.outside_change: catch_up())
  var draft: Draft<T>? = none

  // What the tab shows, and what a reload would give.
  pub live value = @draft?.after else @stored
  pub live stored = @reader.value

  pub live is_unreadable = @reader.is_unreadable
  pub live has_stored_any = @reader.found is not none

  // Saves the change, along with any earlier ones that aren't stored.
  pub fn change<R: Owned>(make_change: fn(edit T) -> R) -> R {
    read_again()
    var wanted = copy @value
    outcome = make_change(edit wanted)
    @draft = none

    // The slot's own `change` would go on failing, if it had missed another tab's save.
    slot.set(wanted)
    @reader.read_again()
    hold(wanted)
    outcome
  }

  // Shows this value, and leaves it for the next change to store. Tabs that all saved on hearing of
  // another's save would overwrite each other.
  pub fn hold(wanted: T) {
    @draft = if wanted == @stored { none } else { Draft { before: @stored, after: wanted } }
  }

  pub fn read_again() {
    @reader.read_again()
    catch_up()
  }

  fn catch_up() {
    if @draft?.before == @stored { return }
    on.overtaken(@draft.take() else return)
  }
}
