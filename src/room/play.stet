// A game from its start, and the moves that people type.
part of room

pub fn Room.start(edit self, edit mail: Mail, edit tx: Tx, name: Str) {
  @require_can_start()
  @begin(edit mail, edit tx, name, "the game")
}

fn Room.require_can_start(self) {
  if @is_playing() { fail Refusal.game_is_on }
  if @sitters.size < 2 { fail Refusal.too_few_players }
}

fn Room.begin(edit self, edit mail: Mail, edit tx: Tx, name: Str, what: Str) {
  proved require @game is none

  @notices.push(:began(@people()))
  @announce(
    edit mail,
    edit tx,
    "\n{name} starts {what}, with {@clock.pace.turn_time} for each move.",
  )
  @deal(edit mail, edit tx)
}

fn Room.deal(edit self, edit mail: Mail, edit tx: Tx) {
  proved require @game is none

  game = Game(@sitters.map(sitter => sitter.name))
  if @contest is some(contest) {
    @announce(edit mail, edit tx, "\nGame {contest.progress()}.")
  }

  @announce(edit mail, edit tx, screen.board(game))
  @continue_with(edit mail, edit tx, game)
}

pub fn Room.accept_cut(edit self, edit mail: Mail, edit tx: Tx, name: Str, cut: Cut) {
  @cut(edit mail, edit tx, @seat_of(name), cut)
  @typed_moves += 1
}

pub fn Room.accept_choice(edit self, edit mail: Mail, edit tx: Tx, name: Str, side: Side) {
  @choose(edit mail, edit tx, @seat_of(name), side)
  @typed_moves += 1
}

// The server's own moves use `cut` and `choose` too, and don't count as typed.
fn Room.cut(edit self, edit mail: Mail, edit tx: Tx, seat: Seat, cut: Cut) {
  claim before Game.cut(game, by, made) { old @game == game and by == seat and made == cut }

  var game = @game.take() else fail @why_no_game()
  _ = game.cut(seat, cut)
  @continue_with(edit mail, edit tx, game)
}

fn Room.choose(edit self, edit mail: Mail, edit tx: Tx, seat: Seat, side: Side) {
  claim before Game.choose(game, by, taken) { old @game == game and by == seat and taken == side }

  var game = @game.take() else fail @why_no_game()
  trade = game.choose(seat, side)
  @announce(edit mail, edit tx, screen.trade(game, trade))
  @continue_with(edit mail, edit tx, game)
}

fn Room.why_no_game(self) -> Refusal {
  if @is_in_break() { :in_break } else { :no_game }
}

// Every step ends here, which tells the players what comes next and sets the clock for it.
fn Room.continue_with(edit self, edit mail: Mail, edit tx: Tx, take game: Game) {
  proved require @game is none and is_played_by(game, @sitters)
  claim if (old game).phase is :over { @game is none } else { @game == old game }
  claim before report.final_report(reported) { reported == old game }

  // A match counts each game once, when it's over, by the scores in its report.
  claim Match.record.calls.size
    == if (old game).phase is :over and old @contest is not none { 1 } else { 0 }
  claim before Match.record(_, scores) {
    any report.final_report(_) returned made { made.scores == scores }
  }

  // A game always has a time at which it moves on. A person gets all of the turn time, even an
  // absent one, until a bot has taken over.
  spec is_waited_for = (old game).mover() is some(seat) and (old self).waits_for(seat)
  claim if @game is not none {
    any Clock.monotonic() returned now {
      @clock.last_step == now
        and @clock.due
          == now + if is_waited_for { @clock.pace.turn_time } else { @clock.pace.pause }
    }
  }

  if game.phase is :over {
    Report { text, scores } = report.final_report(game)
    return @end_game(edit mail, edit tx, text, scores)
  }

  for seat, sitter in @sitters {
    if sitter.kind is :person and screen.prompt(game, seat) is some(prompt) {
      mail.tell(edit tx, sitter.name, prompt)
    }
  }

  @clock.start_step(is_waited_for: game.mover() is some(seat) and @sitters[seat].kind.is_waited_for)
  @game = game
}

spec fn Room.waits_for(self, seat: Int) -> Bool {
  @sitters.get(seat)?.kind is some(:person | :absent)
}

pub fn Room.look(self, name: Str) -> Text {
  if @game is none and @contest is some(contest) {
    awaited = @sitters.filter(sitter => sitter.is_awaited()).map(sitter => sitter.name)
    status = "{report.standings(contest, @departed())}\nWaiting for {awaited.join(", ")}."
    return if awaited.has(name) { "{status}\n{ready_prompt(contest)}" } else { status }
  }

  game = @game else return "At the table: {@roster()}."
  status = "{screen.dice_count(game.dice_left())} left.\n{screen.board(game)}"
  if screen.prompt(game, @seat_of(name)) is some(prompt) { "{status}\n{prompt}" } else { status }
}
