// The saved routes, which stay in this browser. Each voyage has its own.
import storage
import widgets/toasts
import ../rules/order { Order }
import ../rules/route { sail }
import ../stored/logbook { Entry, Letter, Logbook, Logbooks }
import ../world/voyages { Voyage }
import ./keeper { Draft, keeper }
import ./offers
import ./settings

// Only `:unsent` outlasts a crash.
live slot = storage.slot("logbooks", Logbooks {}, area: :unsent)
live kept = keeper(@slot, "logbooks", Logbooks {}, :unsent, on.overtaken: merge(value))

pub live is_unreadable = @kept.is_unreadable
pub live has_stored_any = @kept.has_stored_any
pub live logbooks = @kept.value
pub live logbook = @logbooks.of_voyage(settings.voyage)
pub live entries = @logbook.entries.sorted_by(entry => Int(entry.letter))

// Each entry's route on the sea that's showing, or none if it isn't safe there.
pub live routes = @entries.map(entry => sail(settings.sea, entry.orders))

// Whether the route would be there after a reload.
pub fn is_stored(voyage: Voyage, orders: [Order]) -> Bool {
  @kept.stored.of_voyage(voyage).has(orders)
}

pub fn unstored_letters(voyage: Voyage) -> List<Letter> {
  @logbooks.of_voyage(voyage).entries
    .filter(it => not is_stored(voyage, it.orders))
    .map(it => it.letter)
}

// Returns false if there was no room, on the shelf or in the browser's storage.
pub fn save(entry: Entry) -> Bool {
  voyage = settings.voyage
  if add_to(voyage, entry) { return is_stored(voyage, entry.orders) }
  toasts.show("Eight routes are saved already. Remove one to make room.", kind: :warning)
  false
}

// Returns whether the route is now stored.
pub fn take_in(voyage: Voyage, entry: Entry) -> Bool {
  add_to(voyage, entry) and is_stored(voyage, entry.orders)
}

fn add_to(voyage: Voyage, entry: Entry) -> Bool {
  @kept.change(it => it.by_voyage.get_or_insert(voyage, Logbook()).add(entry)) is not :full
}

pub fn remove(entry: Entry) {
  (voyage, letter) = (settings.voyage, entry.letter.text)
  @kept.change(it => it.by_voyage.get_or_insert(voyage, Logbook()).remove(entry.orders))
  notice = no_room(voyage, "the old route {letter}")
  offers.with_undo("Removed route {letter}.", notice, () => add_to(voyage, entry))
}

fn merge(draft: Draft<Logbooks>) {
  var merged = copy @kept.stored
  for voyage, own in draft.after.by_voyage {
    edit newest = merged.by_voyage.get_or_insert(voyage, Logbook())
    for entry in newest.merge(draft.before.of_voyage(voyage), own) {
      notice = no_room(voyage, "the old route {entry.letter.text}, which isn't stored")
      offers.until_taken(notice, () => add_to(voyage, entry))
    }
  }

  @kept.hold(merged)
}

fn no_room(voyage: Voyage, route_name: Str) -> Text {
  "{voyage.label} has no room for {route_name}. Remove one first."
}
