// The page's state, and everything that changes it.
import storage
import ./events { Counts }
import ./kept/tab_run
import ./nights { NightIndex }
import ./records { Records }
import ./score { Best, Score }
import ./season { Run, SeasonNumber }
import ./session { Session }
import ./sound

pub var current = opening()

live saved = storage.slot("records", Records {})
pub live records = @saved.value

// This has a slot of its own, so that saving either kind of record can't touch the other.
live saved_best = storage.slot("best_season", Best {})
pub live best = @saved_best.value

fn opening() -> Session {
  claim match tab_run.held {
    some(entry) => result.is_showing(entry.run.season, entry.run.night, entry.run.bats)
    none => result.venue == :night(0) and result.phase == :watching
  }

  session.watch(if tab_run.held is some(entry) { :season(entry.run) } else { :night(0) })
}

pub fn pass_time(seconds: F64) {
  claim if old @current.phase == :paused { identical(@current, old @current) }

  // A frame never presses the button for the player, or starts a try for them.
  claim never uses Session.press
  claim never uses session.play

  was_playing = @current.phase == :playing
  before = events.counts_of(@current)
  @current.pass_time(seconds)

  // A demonstration is silent, and sets no records.
  if not was_playing { return }
  if @current.hunt.outcome is some(:won(to_spare)) { save_win(to_spare) }
  play_sounds_since(before)
}

// One of the seven nights earns stars. A season's night earns a score, and leaves its run waiting.
fn save_win(to_spare: Int) {
  proved require @current.phase == :finished and @current.hunt.outcome == :won(to_spare)

  match @current.venue {
    :night(index) => save_stars(index, to_spare)
    :season(run) => {
      if run.after_win(to_spare) is some(next) { save_run(next) }
      save_score(Score { season: run.season, nights: run.night, to_spare })
    }
  }
}

// Only the hunt that the player has just won can be saved, with its own night and bats to spare.
fn save_stars(index: NightIndex, to_spare: Int) {
  proved require @current.phase == :finished and @current.venue == :night(index)
  proved require @current.hunt.outcome == :won(to_spare)

  @saved.change(it => {
    claim Records.add_win.calls.size == 1
    claim before Records.add_win(_, night, spare) { night == index and spare == to_spare }

    it.add_win(index, to_spare)
  })
}

// Likewise, only the season's night that the player has just won can be offered as their best.
fn save_score(earned: Score) {
  proved require @current.phase == :finished and @current.hunt.outcome == :won(earned.to_spare)
  proved require @current.venue is :season(run) and score.of(run, :won(earned.to_spare)) == earned

  @saved_best.change(it => {
    claim Best.add.calls.size == 1
    claim before Best.add(_, offered) { offered == earned }

    it.add(earned)
  })
}

// Whether the player has just won the night before `next`, and earned its colony.
spec fn is_earned(next: Run, by: Session) -> Bool {
  by.phase == :finished
    and by.venue is :season(run)
    and by.hunt.outcome is some(:won(to_spare))
    and (next.season, next.night, next.bats) == (run.season, run.night + 1, to_spare + 300)
}

// And only the night that such a win leads to can be kept for another visit.
fn save_run(next: Run) {
  proved require is_earned(next, @current)

  tab_run.keep(next)
}

pub fn choose_night(index: NightIndex) {
  claim @current.venue == :night(index) and @current.phase == :watching
  claim tab_run.held is none

  Window.focus("the-button")
  _ = tab_run.release()
  @current = session.watch(:night(index))
}

pub fn choose_season(number: SeasonNumber) {
  claim @current.is_showing(number, 1, 900)
  claim tab_run.held is none

  Window.focus("the-button")
  _ = tab_run.release()
  @current = session.watch(:season(Run(number)))
}

pub fn choose_new_season() {
  claim @current.venue.season_number() is some(number)
    and @current.is_showing(number, 1, 900)
    and old @current.venue.season_number() != number

  choose_season(draw_season())
}

// Does what the big button offers. If that starts a night whose run has moved on in another tab,
// the start is taken back before anything is drawn.
pub fn press() {
  claim Session.press.calls.size == 1
  claim never uses Session.pass_time

  // A night that has been started isn't held for a second try.
  claim if @current.phase == :playing { tab_run.held is none and tab_run.news is none }

  before = events.counts_of(@current)
  @current.press(draw_season())
  play_sounds_since(before)

  // No night can be tried twice in one run, whether after a reload or in another tab.
  if @current.phase == :playing and not tab_run.release() { take_back_start() }
}

// Shows what a reload would, in place of the hunt that has just been started.
fn take_back_start() {
  tab_run.catch_up()
  @current = opening()
}

fn draw_season() -> SeasonNumber {
  claim result != @current.venue.season_number()

  open = @current.venue.season_number()
  season.drawn(Random.below(season.count_besides(open)), open)
}

fn play_sounds_since(before: Counts) {
  for event in events.between(before, events.counts_of(@current)) { sound.play(event) }
}

pub fn pause() {
  claim @current.phase != :playing and identical(@current.hunt, old @current.hunt)

  @current.pause()
}

pub fn restart() {
  claim @current.is_fresh_try(old @current.venue.restarted())
  claim tab_run.held is none

  _ = tab_run.release()
  @current = session.play(@current.venue.restarted())
}

// Nobody should lose a night while they're looking at another window.
task pause_when_away {
  loop {
    await Window.wait_for(["blur", "visibilitychange"])
    pause()
  }
}
