// Which touches and clicks on the picture or the big button are presses.
import ./game
import ./session { Action }

// What the button offered as a finger went down, if that touch may yet turn out to be a tap.
var offered: Action? = none

// Timing matters in a hunt, so a pointer acts as it goes down. At other times a finger or a pen may
// be about to scroll or zoom, and the browser only sends a click once it knows that it wasn't.
pub fn hear_down(event: PointerEvent) {
  claim if (event.touch or event.pen) and old game.current.phase != :playing {
    game.press never called
  }

  // A touch that has pressed can't press again.
  claim game.press.calls.size <= 1
  claim before game.press() { @offered is none }

  @offered = none
  if event.button != 0 { return }
  if (event.touch or event.pen) and game.current.phase != :playing {
    @offered = game.current.action()
  } else {
    game.press()
  }
}

// If the game has moved on under the finger, the tap wasn't meant for what the button does now.
pub fn hear_click() {
  claim game.press.calls.size <= 1
  claim before game.press() { old @offered is not none and @offered is none }

  if @offered.take() == game.current.action() { game.press() }
}
