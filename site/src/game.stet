// The page's state, and everything that changes it.
import storage
import ./events { Counts }
import ./nights { NightIndex }
import ./records { Records }
import ./session
import ./sound

pub var current = session.watch(0)

live saved = storage.slot("records", Records {})
pub live records = @saved.value

pub fn run(seconds: F64) {
  was_playing = @current.phase == :playing
  before = events.counts_of(@current.hunt)
  @current.run(seconds)

  // A demonstration is silent, and sets no records.
  if not was_playing { return }
  play_sounds_since(before)
  if @current.hunt.outcome is some(:won(to_spare)) {
    index = @current.index
    @saved.change(it => it.add_win(index, to_spare))
  }
}

pub fn choose_night(index: NightIndex) {
  @current = session.watch(index)
  Window.focus("the-button")
}

pub fn press() {
  before = events.counts_of(@current.hunt)
  @current.press()
  play_sounds_since(before)
}

fn play_sounds_since(before: Counts) {
  for event in events.between(before, events.counts_of(@current.hunt)) { sound.play(event) }
}

pub fn pause() { @current.pause() }

pub fn restart() { @current = session.play(@current.index) }

// Nobody should lose a night while they're looking at another window.
task pause_when_away {
  loop {
    await Window.wait_for(["blur", "visibilitychange"])
    pause()
  }
}
