// One gaming table, and those who sit at it. It's called a room here, since a Table is a map.
import shared_state { Tx }
import ./deeds { Seat, Side, max_players }
import ./game { Cut, Face, Game }
import ./mail { Mail }
import ./refusal { Refusal }
import ./report
import ./screen

// `pause` comes before each roll, so that people can follow the game.
pub data Pace { pause: Duration }

data Sitter { name: Text }

// While a game is on, `sitters` is in the order of its seats. A game that's over is dropped.
pub type Room {
  pace: Pace,
  sitters: List<Sitter> = [],
  game: Game? = none,
  due: MonotonicTime = MonotonicTime.distant_future(),  // when the game moves on by itself
}

pub fn Room.new(pace: Pace) -> Room { Room { pace } }

pub fn Room.is_open(self) -> Bool { @game is none and @sitters.size < max_players }

pub fn Room.is_deserted(self) -> Bool { @sitters.is_empty() }

pub fn Room.is_due(self, now: MonotonicTime) -> Bool { @due <= now }

pub fn Room.roster(self) -> Text { @sitters.map(sitter => sitter.name).join(", ") }

fn Room.seat_of(self, name: Str) -> Seat {
  @sitters.find_where(sitter => sitter.name == name) else panic("the hall knows who sits where")
}

fn Room.announce(self, edit mail: Mail, edit tx: Tx, lines: Str) {
  for sitter in @sitters { mail.tell(edit tx, sitter.name, lines) }
}

pub fn Room.join(edit self, edit mail: Mail, edit tx: Tx, name: Str) {
  if @game is not none { fail Refusal.game_is_on }
  if @sitters.size == max_players { fail Refusal.table_full }
  @sitters.push(Sitter { name })
  @announce(edit mail, edit tx, "{name} sits down. At the table: {@roster()}.")
  mail.tell(edit tx, name, "Type 'start' when everyone is here.")
}

pub fn Room.leave(edit self, edit mail: Mail, edit tx: Tx, name: Str) {
  @announce(edit mail, edit tx, "{name} leaves the table.")
  @sitters.remove(@seat_of(name))
  if @game is not none { @abandon_game(edit mail, edit tx) }
}

pub fn Room.look(self, name: Str) -> Text {
  game = @game else return "At the table: {@roster()}."
  status = "{screen.dice_count(game.dice_left())} left.\n{screen.board(game)}"
  if screen.prompt(game, @seat_of(name)) is some(prompt) { "{status}\n{prompt}" } else { status }
}

pub fn Room.start(edit self, edit mail: Mail, edit tx: Tx, name: Str) {
  if @game is not none { fail Refusal.game_is_on }
  if @sitters.size < 2 { fail Refusal.too_few_players }
  game = Game(@sitters.map(sitter => sitter.name))
  @announce(edit mail, edit tx, "\n{name} starts the game. The deal:\n{screen.board(game)}")
  @continue_with(edit mail, edit tx, game)
}

pub fn Room.cut(edit self, edit mail: Mail, edit tx: Tx, name: Str, cut: Cut) {
  var game = @game.take() else fail Refusal.no_game
  _ = game.cut(@seat_of(name), cut)
  @continue_with(edit mail, edit tx, game)
}

pub fn Room.choose(edit self, edit mail: Mail, edit tx: Tx, name: Str, side: Side) {
  var game = @game.take() else fail Refusal.no_game
  trade = game.choose(@seat_of(name), side)
  @announce(edit mail, edit tx, screen.trade(game, trade))
  @continue_with(edit mail, edit tx, game)
}

// Takes the step that has fallen due.
pub fn Room.advance(edit self, edit mail: Mail, edit tx: Tx) {
  var game = @game.take() else panic("only a room with a game falls due")
  faces = List.filled_by(game.dice_left(), _ => Face(1 + Random.below(6)))
  game.roll(faces)
  @announce(edit mail, edit tx, screen.roll(game, faces))
  if game.phase is :cutting(_) { @announce(edit mail, edit tx, screen.board(game)) }
  @continue_with(edit mail, edit tx, game)
}

// Every step ends here, which tells the players what comes next and sets the clock for it.
fn Room.continue_with(edit self, edit mail: Mail, edit tx: Tx, take game: Game) {
  if game.phase is :over {
    @announce(edit mail, edit tx, report.final_report(game))
    return @clear_table(edit mail, edit tx)
  }

  for seat, sitter in @sitters {
    if screen.prompt(game, seat) is some(prompt) { mail.tell(edit tx, sitter.name, prompt) }
  }

  @due = if game.mover() is none {
    Clock.monotonic() + @pace.pause
  } else {
    MonotonicTime.distant_future()
  }

  @game = game
}

pub fn Room.abandon_game(edit self, edit mail: Mail, edit tx: Tx) {
  @announce(edit mail, edit tx, "The game can't go on.")
  @clear_table(edit mail, edit tx)
}

fn Room.clear_table(edit self, edit mail: Mail, edit tx: Tx) {
  @game = none
  @due = MonotonicTime.distant_future()
  @announce(edit mail, edit tx, "\nType 'start' to play again, or 'leave'.")
}
