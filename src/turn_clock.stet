// When play at one table moves on by itself.

// `pause` comes before each roll and each bot's move, so that people can follow the game.
// `turn_time` is how long a person has for a move.
pub data Pace { pause: Duration, turn_time: Duration }

// `last_step` is when a game began to wait for the step that's `due`.
pub type TurnClock {
  pub readonly pace: Pace,
  pub readonly due: MonotonicTime = MonotonicTime.distant_future(),
  pub readonly last_step: MonotonicTime = MonotonicTime.distant_past(),
  last_stop: MonotonicTime = MonotonicTime.distant_past(),
}

pub fn TurnClock.new(pace: Pace) -> TurnClock { TurnClock { pace } }

// Begins the wait for a game's next step. That's only a pause, unless someone is waited for.
pub fn TurnClock.start_step(edit self, is_waited_for: Bool) {
  @last_step = Clock.monotonic()
  @due = @last_step + if is_waited_for { @pace.turn_time } else { @pace.pause }
}

// A bot has taken over the step. It never comes later for that.
pub fn TurnClock.shorten_to_pause(edit self) { @due = min(@due, Clock.monotonic() + @pace.pause) }

// A person has taken the step back, and has what's left of the turn time.
pub fn TurnClock.restore_turn_time(edit self) { @due = @last_step + @pace.turn_time }

pub fn TurnClock.start_break(edit self) { @due = Clock.monotonic() + @pace.turn_time }

pub fn TurnClock.stop(edit self) {
  @due = MonotonicTime.distant_future()
  @last_stop = Clock.monotonic()
}

pub fn TurnClock.has_stopped_within(self, time: Duration, now: MonotonicTime) -> Bool {
  now - @last_stop < time
}
