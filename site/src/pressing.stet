// Which keys, touches and clicks are presses. The views only pass their events on to this file.
import ./game
import ./session { Action }

// What the button offered as a finger went down, if that touch may yet turn out to be a tap. Only
// `hear_down` sets it, and the next `hear_down` or `hear_click` clears it. A swipe ends with no
// click, so it leaves this set.
var offered: Action? = none

// Space or Enter has gone down, anywhere on the page. With Shift held it isn't heard here, but the
// browser still clicks the big button if that has the focus.
pub fn hear_key(event: KeyEvent) {
  if not event.repeat { game.press() }
}

// In the toolbar, Space and Enter press whichever button has the focus, and don't strike. If that
// button has been disabled, the key comes to the toolbar itself, and goes on to `hear_key`.
pub fn hear_key_in_toolbar(event: KeyEvent) {
  if not event.target_is_self { event.stop_propagation() }
}

// The picture is also given touches that are only near it, which neither set nor clear `offered`.
pub fn hear_down_on_picture(event: PointerEvent) {
  is_inside = 0.0 <= event.x <= event.width and 0.0 <= event.y <= event.height
  if is_inside { hear_down(event) }
}

// Timing matters in a hunt, so a pointer acts as it goes down. At other times a finger or a pen may
// be about to scroll or zoom, and the browser only sends a click once it knows that it wasn't.
pub fn hear_down(event: PointerEvent) {
  claim if (event.touch or event.pen) and old game.current.phase != :playing {
    game.press never called
  }

  // A touch that has pressed can't press again.
  claim game.press.calls.size <= 1
  claim before game.press() { @offered is none }

  @offered = none
  if event.button != 0 { return }
  if (event.touch or event.pen) and game.current.phase != :playing {
    @offered = game.current.action()
  } else {
    game.press()
  }
}

// A click with no pointer behind it comes from the keyboard or a screen reader.
pub fn hear_click_on_button(event: PointerEvent) {
  claim game.press.calls.size <= 1

  if event.click_count == 0 { game.press() } else { hear_click() }
}

// If the game has moved on under the finger, the tap wasn't meant for what the button does now.
pub fn hear_click() {
  claim game.press.calls.size <= 1
  claim before game.press() { old @offered is not none and @offered is none }

  if @offered.take() == game.current.action() { game.press() }
}
