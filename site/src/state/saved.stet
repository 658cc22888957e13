// The saved routes, which stay in this browser. Each voyage has its own.
import json { Json }
import storage
import widgets/toasts
import ../rules/logbook { Entry, Logbook }
import ../rules/route { sail }
import ../world/voyages { Voyage }
import ./voyage

data Logbooks { by_voyage: Map<Voyage, Logbook> = Map() }
Logbooks is Json

live stored = storage.slot("logbooks", Logbooks {})

pub live logbook = @stored.value.by_voyage.get(voyage.conditions.voyage) else Logbook()
pub live entries = @logbook.entries.sorted_by(entry => Int(entry.letter))

// Each entry's route on the sea that's showing, or none if it isn't safe there.
pub live routes = @entries.map(entry => sail(voyage.sea, entry.orders))

// Returns false if there was no room.
pub fn save(entry: Entry) -> Bool { add_to(voyage.conditions.voyage, entry) }

fn add_to(book: Voyage, entry: Entry) -> Bool {
  outcome = @stored.change(it => it.by_voyage.get_or_insert(book, Logbook()).add(entry))
  if outcome is :full {
    toasts.show("Eight routes are saved already. Remove one to make room.", kind: :warning)
  }

  outcome is not :full
}

pub action remove(entry: Entry) {
  overlap if running

  book = voyage.conditions.voyage
  @stored.change(it => it.by_voyage.get_or_insert(book, Logbook()).remove(entry.orders))
  if await toasts.show_with_button("Removed route {entry.letter.text}.", "Undo") {
    _ = add_to(book, entry)
  }
}
