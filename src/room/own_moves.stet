// The steps that the server takes when the turn clock falls due: rolls, bots' moves, and moves for
// people who are out of time.
part of room

pub fn Room.is_due(self, now: MonotonicTime) -> Bool {
  claim if result { now >= @clock.due }  // Hall.advance's claim relies on this.

  @clock.due <= now
}

// Takes the step that has fallen due.
pub fn Room.advance(edit self, edit mail: Mail, edit tx: Tx) {
  claim if (old self).is_in_break() { @game is not none }
  claim if @is_in_break() { @has_unready_person() }

  if @is_in_break() { return @deal(edit mail, edit tx) }
  @make_own_move(edit mail, edit tx) catch _ { panic("the server's own move was refused") }
  @end_break_if_ready(edit mail, edit tx)
}

fn Room.make_own_move(edit self, edit mail: Mail, edit tx: Tx) {
  claim succeeds

  // A bot's seat gets just the move that the bot picked, and a person's gets the careless one.
  claim before Game.cut(game, seat, cut) {
    if (old self).is_person_in(seat) {
      bot.careless_cut(game, seat) returned cut
    } else {
      bot.cut(game, seat) returned cut
    }
  }

  claim before Game.choose(game, seat, side) {
    if (old self).is_person_in(seat) {
      bot.careless_choice returned side
    } else {
      game.phase is :choosing(offer) and bot.choose(offer, game.dice_left()) returned side
    }
  }

  // It takes exactly one step.
  claim Game.roll.calls.size + Game.cut.calls.size + Game.choose.calls.size == 1

  game = @game else panic("only a room with a game falls due")
  if game.mover() is some(seat) and @sitters[seat].kind is :absent {
    @sitters[seat].kind = :covered
    @announce(edit mail, edit tx, "A bot will play for {@sitters[seat].name} until they return.")
  }

  match game.phase {
    :rolling => @roll(edit mail, edit tx)
    :cutting(Turn { cutter, .. }) => {
      cut = if @sitters[cutter].kind is :person {
        @announce(
          edit mail,
          edit tx,
          "{@sitters[cutter].name} is out of time, so a deed is halved.",
        )
        bot.careless_cut(game, cutter)
      } else {
        bot.cut(game, cutter)
      }

      @cut(edit mail, edit tx, cutter, cut)
    }
    :choosing(offer) => {
      chooser = offer.turn.chooser
      side = if @sitters[chooser].kind is :person {
        @announce(edit mail, edit tx, "{@sitters[chooser].name} is out of time, so a coin chooses.")
        bot.careless_choice()
      } else {
        bot.choose(offer, game.dice_left())
      }

      @choose(edit mail, edit tx, chooser, side)
    }
    :over => panic("a game that's over is dropped")
  }
}

fn Room.roll(edit self, edit mail: Mail, edit tx: Tx) {
  // Each die has a draw of its own, from six equal chances, and nothing is drawn again. The prices
  // in src/sealed/ take that for granted.
  claim before Random.below(chances) { chances == 6 }
  claim before Game.roll(_, faces) {
    Random.below.calls.size == faces.size
      and every die, face in faces { Random.below.calls[die].result == face - 1 }
  }

  // The players are shown the dice that counted.
  claim before screen.roll(_, shown) {
    any Game.roll(_, faces) returned _ { faces == shown }
  }

  var game = @game.take() else fail Refusal.no_game
  faces = List.filled_by(game.dice_left(), _ => Face(1 + Random.below(6)))
  game.roll(faces)
  @announce(edit mail, edit tx, screen.roll(game, faces))
  if game.phase is :cutting(_) { @announce(edit mail, edit tx, screen.board(game)) }
  @continue_with(edit mail, edit tx, game)
}
