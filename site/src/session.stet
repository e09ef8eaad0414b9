// A night as a person meets it: watched first, then played, in real time and with one button.
import ./forecast { Forecast }
import ./hunt { Hunt }
import ./instinct { Cue }
import ./nights { NightIndex }
import ./plan { demonstration_opening_tick }
import ./season { Run, SeasonNumber }
import ./venue { Venue }
import ./world { ticks_per_second }

// A player's hunt opens on this tick, which leaves a moment to see the first bats coming.
const player_opening_tick = 75

// The button is dead for this long after a hunt, so that a late press can't skip the result.
const result_ticks = 60
const replay_ticks = 210

// A long gap between frames counts as a short one, so that a stall doesn't cost a chance.
const longest_frame_seconds = 0.1

pub type Phase = watching | playing | paused | finished

pub type Session {
  pub readonly venue: Venue,
  pub readonly phase: Phase,
  pub readonly hunt: Hunt,
  pub readonly outlook: Forecast,
  planned_strikes: List<Int>,
  ticks_owed: F64 = 0.0,
  ticks_since_outcome: Int = 0,
}
  claim identical(@hunt.cave, @venue.plan().cave)
  claim identical(@planned_strikes, @venue.plan().strikes)
  // The player's session is finished exactly when its hunt has been decided.
  claim if @phase != :watching { (@phase == :finished) == (@hunt.outcome is not none) }
  // The coach never promises a catch after the chance has gone.
  claim if @outlook.catches { forecast.of(@hunt).catches }
  // The arrow is for the hunt as it stands, except between the ticks of one frame.
  claim every method except [tick] {
    if old @is_arrow_current() { @is_arrow_current() }
  }

spec fn Session.is_arrow_current(self) -> Bool { @outlook.bend == forecast.of(@hunt).bend }

// Whether this is a night that the player has just started, in which no snake has moved. Every try
// begins with the same 30 bats out, so that its stars are earned on equal terms.
pub spec fn Session.is_fresh_try(self, venue: Venue) -> Bool {
  @venue == venue
    and @phase == :playing
    and @hunt.is_untouched()
    and @hunt.ticks == 75
    and @hunt.colony.inside == @hunt.cave.bats - 30
}

// A demonstration opens with the stream already under the snakes.
pub fn watch(venue: Venue) -> Session {
  claim result.venue == venue and result.phase == :watching and result.hunt.is_untouched()
  claim result.is_arrow_current()

  begin(venue, :watching, demonstration_opening_tick)
}

pub fn play(venue: Venue) -> Session {
  claim result.is_fresh_try(venue)
  claim result.is_arrow_current()

  begin(venue, :playing, player_opening_tick)
}

fn begin(venue: Venue, phase: Phase, head_start_ticks: Int) -> Session {
  require phase != :finished, 0 <= head_start_ticks <= 200

  claim result.venue == venue and result.phase == phase and result.hunt.is_untouched()
  claim result.hunt.ticks == head_start_ticks
  claim result.hunt.colony.inside == result.hunt.cave.bats - (head_start_ticks * 24 + 59) / 60

  plan = venue.plan()
  var hunt = Hunt(plan.cave)
  for tick in 0..head_start_ticks {
    invariant hunt.is_untouched() and hunt.ticks == tick
    invariant hunt.colony.inside == hunt.cave.bats - (tick * 24 + 59) / 60

    hunt.advance()
  }

  outlook = Forecast { bend: forecast.of(hunt).bend }
  Session { venue, phase, hunt, outlook, planned_strikes: plan.strikes }
}

// Why the player should press the button now, if they should, and the night is a coached one.
pub fn Session.cue(self) -> Cue? {
  claim if result is not none { @venue is :night(index) and nights.all[index].is_coached }
  claim if result == :bite { forecast.of(@hunt).catches }

  if @venue.is_coached() { instinct.advice(@hunt, @outlook) } else { none }
}

pub type Action = start | strike | resume | retry | go_on(Venue) | open_season | wait

// What the button does just now.
pub fn Session.action(self) -> Action {
  match @phase {
    :watching => :start
    :playing => :strike
    :paused => :resume
    :finished if @ticks_since_outcome < result_ticks => :wait
    :finished if @hunt.outcome is some(:won(to_spare)) => after_win(@venue, to_spare)
    :finished => :retry
  }
}

fn after_win(venue: Venue, to_spare: Int) -> Action {
  match venue {
    :night(index) if NightIndex.of(index + 1) is some(next) => :go_on(:night(next))
    :night(_) => :open_season
    :season(run) if run.after_win(to_spare) is some(next) => :go_on(:season(next))
    :season(_) => :retry
  }
}

// Whether this is where the button leads from the result of the hunt `ended`.
spec fn Session.follows(self, ended: Session, drawn: SeasonNumber) -> Bool {
  match (ended.venue, ended.hunt.outcome) {
    (:night(6), some(:won(_))) => @is_showing(drawn, 1, 900)
    (:night(index), some(:won(_))) =>
      @phase == :watching and @venue is :night(next) and next == index + 1
    (:season(run), some(:won(to_spare))) if run.night < 10 =>
      @is_showing(run.season, run.night + 1, to_spare + 300)
    else => @is_fresh_try(ended.venue.restarted())
  }
}

// Whether this is the demonstration of a season's night, with `bats` in all.
pub spec fn Session.is_showing(self, number: Int, night: Int, bats: Int) -> Bool {
  @phase == :watching
    and @hunt.colony.size == bats
    and @venue is :season(run)
    and run.season == number
    and run.night == night
}

// `drawn` is the season to open, if this press opens one.
pub fn Session.press(edit self, drawn: SeasonNumber) {
  // In play, a press makes one strike if the next snake is ready, and otherwise none.
  spec is_ready = old @hunt.next_snake() is some(snake) and snake.stage == :ready
  claim if old @phase == :playing {
    @hunt.strikes == old @hunt.strikes + (if is_ready { 1 } else { 0 })
      and @hunt.ticks == old @hunt.ticks
      and identical(@hunt.colony, old @hunt.colony)
      and @phase == :playing
      and @venue == old @venue
  }

  // No other press is a strike.
  claim if old @phase == :paused { identical(self, Session { ..old self, phase: :playing }) }
  claim if old @phase == :watching { @is_fresh_try(old @venue) }

  // A result stays for a second, and then the button leads on from it.
  claim if old @phase == :finished {
    if old @ticks_since_outcome < 60 {
      identical(self, old self)
    } else {
      @follows(old self, drawn)
    }
  }

  match @action() {
    :start => self = play(@venue)
    :retry => self = play(@venue.restarted())
    :strike => @strike()
    :resume => @phase = :playing
    :go_on(next) => self = watch(next)
    :open_season => self = watch(:season(Run(drawn)))
    :wait => return
  }
}

pub fn Session.pause(edit self) {
  claim @phase == (if old @phase == :playing { Phase.paused } else { old @phase })
  claim identical(@hunt, old @hunt) and @venue == old @venue

  if @phase == :playing { @phase = :paused }
}

// What time alone may do. It never strikes for the player, changes their result or the night, or
// makes a demonstration their own hunt.
spec fn Session.is_later_than(self, earlier: Session) -> Bool {
  @venue == earlier.venue
    and (@phase == earlier.phase or (earlier.phase == :playing and @phase == :finished))
    and (if earlier.phase != :watching {
      @hunt.strikes == earlier.hunt.strikes and @hunt.ticks >= earlier.hunt.ticks
    })
    and (if earlier.phase == :finished { @hunt.outcome == earlier.hunt.outcome })
}

// Lets some real time go by.
pub fn Session.pass_time(edit self, seconds: F64) {
  // A paused hunt stands still.
  claim if old @phase == :paused { identical(self, old self) }
  claim @is_later_than(old self)

  if @phase == :paused { return }
  @ticks_owed += min(seconds, longest_frame_seconds) * F64(ticks_per_second)
  var is_arrow_current = true
  while @ticks_owed >= @slowness() {
    invariant if is_arrow_current and old @is_arrow_current() { @is_arrow_current() }

    @ticks_owed -= @slowness()
    is_arrow_current = @tick()
  }

  if not is_arrow_current { @outlook.bend = forecast.of(@hunt).bend }
}

// How far it is from the last tick to the next, from 0 to 1.
pub fn Session.part_of_tick(self) -> F64 { min(@ticks_owed / @slowness(), 1.0) }

// Time lingers on a catch, and on a coached night's chance of one.
fn Session.slowness(self) -> F64 {
  has_just_caught = @hunt.snakes.any(snake => snake.is_fed() and snake.ticks < 6)
  if has_just_caught or @cue() == :bite { 2.5 } else { 1.0 }
}

// Returns whether it brought the outlook up to date.
fn Session.tick(edit self) -> Bool {
  require @phase != :paused

  claim @is_later_than(old self)
  claim if result { @is_arrow_current() }

  @hunt.advance()

  // A forecast costs at least 15 ticks' work, so a chance of a catch may be noticed a little late,
  // but one is never promised after it has gone.
  is_looking = @hunt.ticks % 3 == 0 or @outlook.catches
  if is_looking { @outlook = forecast.of(@hunt) }
  if @hunt.outcome is not none { @ticks_since_outcome += 1 }
  if @phase == :playing and @hunt.outcome is not none { @phase = :finished }
  if @phase == :watching { @demonstrate() }
  is_looking
}

fn Session.demonstrate(edit self) {
  if @ticks_since_outcome > replay_ticks {
    self = watch(@venue)
  } else if @would_strike() {
    @strike()
  }
}

fn Session.would_strike(self) -> Bool {
  match @venue {
    :night(_) => @hunt.ticks % 6 == 0 and instinct.advice(@hunt, @outlook) is not none
    :season(_) => @planned_strikes.has(@hunt.ticks)
  }
}

fn Session.strike(edit self) {
  if @hunt.strike() { @outlook = forecast.of(@hunt) }
}
