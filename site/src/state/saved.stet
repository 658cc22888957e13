// The saved routes, which stay in this browser. Each voyage has its own.
import json { Json }
import storage
import widgets/toasts
import ../rules/logbook { Entry, Logbook }
import ../rules/route { sail }
import ../world/voyages { Voyage }
import ./voyage

pub data Logbooks { by_voyage: Map<Voyage, Logbook> = Map() }
pub Logbooks is Json

// Only `:unsent` outlasts a crash.
live stored = storage.slot("logbooks", Logbooks {}, area: :unsent)

pub live is_unreadable = @stored.is_unreadable
pub live has_stored_any = @stored.found is not none
pub live logbooks = @stored.value
pub live logbook = @logbooks.by_voyage.get(voyage.conditions.voyage) else Logbook()
pub live entries = @logbook.entries.sorted_by(entry => Int(entry.letter))

// Each entry's route on the sea that's showing, or none if it isn't safe there.
pub live routes = @entries.map(entry => sail(voyage.sea, entry.orders))

// Returns false if there was no room, on the shelf or in the browser's storage.
pub fn save(entry: Entry) -> Bool {
  if add_to(voyage.conditions.voyage, entry) { return not @stored.has_failed }
  toasts.show("Eight routes are saved already. Remove one to make room.", kind: :warning)
  false
}

// Returns whether the route is now stored.
pub fn take_in(book: Voyage, entry: Entry) -> Bool {
  add_to(book, entry) and not @stored.has_failed
}

fn add_to(book: Voyage, entry: Entry) -> Bool {
  @stored.change(it => it.by_voyage.get_or_insert(book, Logbook()).add(entry)) is not :full
}

pub action remove(entry: Entry) {
  overlap if running

  book = voyage.conditions.voyage
  @stored.change(it => it.by_voyage.get_or_insert(book, Logbook()).remove(entry.orders))
  if not await toasts.show_with_button("Removed route {entry.letter.text}.", "Undo") { return }

  // This is the route's only copy, so the offer stays until it's taken or dismissed.
  notice = "{book.label} has no room for the old route {entry.letter.text}. Remove one first."
  while not add_to(book, entry) {
    if not await toasts.show_with_button(notice, "Put it back", kind: :warning, duration: 0s) {
      return
    }
  }
}
