// Offers to put back a route or a plot that has left its place. `put_back` returns false if there's
// no room for it.
import widgets/toasts

// Says what was done, with an Undo. If that finds no room, the work stays on offer.
pub action with_undo(done: Text, no_room: Text, put_back: later nonblocking fn() -> Bool) {
  overlap if running

  if await toasts.show_with_button(done, "Undo") and not put_back() {
    until_taken(no_room, put_back)
  }
}

// This is the work's only copy, so the offer stays until it's taken or dismissed.
pub action until_taken(notice: Text, put_back: later nonblocking fn() -> Bool) {
  overlap if running

  while await toasts.show_with_button(notice, "Put it back", kind: :warning, duration: 0s) {
    if put_back() { return }
  }
}
