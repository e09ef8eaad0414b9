// The page's state, and everything that changes it.
import ./session

pub var current = session.watch(0)

pub fn run(seconds: F64) { @current.run(seconds) }

pub fn press() { @current.press() }

// Nobody should lose a night while they're looking at another window.
task pause_when_away {
  loop {
    await Window.wait_for(["blur", "visibilitychange"])
    @current.pause()
  }
}
