// Tells a drag from a pinch, and from a mouse that was let go where the paper didn't hear it.
import browser

// The pointer that was pressed last, or none if that was a second finger.
var sole_pointer: Int? = none

// A second finger may land anywhere, so this listens to the whole window.
task follow_presses {
  window.on_pointerdown(
    press => if press.button == 0 {
      @sole_pointer = if press.is_primary { press.pointer_id } else { none }
    },
    capture: true,
  )
}

// Whether the pointer that moved is still held, and no other has been down since it was pressed.
pub fn is_dragging(move: PointerEvent) -> Bool {
  @sole_pointer == move.id
    and browser.event_of(move.handle)?.as<MouseEvent>() is some(event)
    and event.buttons & 1 == 1
}
