// Follows one pointer, from its press until it lifts.

// A press calls `on.move` at once, unless `waits_for_release` is set. That's for a move that would
// take the element away, since a browser sends a tap's click to whatever is there when the finger
// lifts. The element then stays long enough to cancel the click, and the move comes with the
// release.
pub helper drag(waits_for_release: Bool, on.move: PointerEvent) {
  var held_by: Int? = none

  pub fn press(event: PointerEvent) {
    if event.button != 0 { return }
    @held_by = event.id
    if not waits_for_release { on.move(event) }
  }

  pub fn touch(event: BasicEvent) {
    if waits_for_release { event.prevent_default() }
  }

  pub fn follow(event: PointerEvent) {
    if @held_by == event.id { on.move(event) }
  }

  pub fn release(event: PointerEvent) {
    if waits_for_release { follow(event) }
    let_go(event)
  }

  pub fn let_go(event: PointerEvent) {
    if @held_by == event.id { @held_by = none }
  }
}
