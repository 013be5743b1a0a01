// The ways in which a game ends: played out, or abandoned after a bug.
part of room

const play_again = "\nType 'start' to play again, or 'leave'."

fn Room.end_game(edit self, edit mail: Mail, edit tx: Tx, reckoning: Str, scores: [Score]) {
  proved require @game is none
  proved require if @contest is some(contest) { contest.is_seating_of(scores) }
  claim @game is none

  // A match goes on until all of its games are played, and the first player moves to the end.
  claim (@contest is not none)
    == (old @contest is some(before) and before.finished + 1 < before.length)
  claim every seat, sitter in @sitters {
    if @contest is not none {
      sitter.name == (old @sitters)[(seat + 1) % @sitters.size].name
    }
  }

  // A break is set to end one turn time from now, and nobody is ready yet.
  claim if @contest is not none {
    @sitters.all(sitter => not sitter.is_ready)
      and any Clock.monotonic() returned now { @clock.due == now + @clock.pace.turn_time }
  }

  contest = @contest else return @finish(edit mail, edit tx, reckoning)
  if contest.is_last_game() {
    @end_match(edit mail, edit tx, reckoning, scores)
  } else {
    @begin_break(edit mail, edit tx, reckoning, scores)
  }
}

// Ends a single game or a whole match that has been played out.
fn Room.finish(edit self, edit mail: Mail, edit tx: Tx, results: Str) {
  claim not @is_playing()

  @announce(edit mail, edit tx, results)
  @clear_table(results.trim_start())
  @announce(edit mail, edit tx, play_again)
}

// This follows a panic, and a second would end the server. A missing outbox may have caused the
// first, so it doesn't use `announce`.
pub fn Room.abandon_game(edit self, edit mail: Mail, edit tx: Tx) {
  claim never panics

  @clear_table(none)
  for sitter in @sitters {
    if mail.is_open(sitter.name) {
      mail.tell(edit tx, sitter.name, "The game can't go on.\n{play_again}")
    }
  }
}

// Ends the game, and any match. Only the bots and the people who are here keep their seats.
fn Room.clear_table(edit self, take ending: Text?) {
  @game = none
  @typed_moves = 0
  if @contest.take() is some(contest) {
    @sitters = List.filled_by(@sitters.size, player => @sitters[contest.seat_of(player)])
  }

  @notices.push(:ended(GameEnd { people: @people(), absent: @absent(), ending }))
  @sitters.retain(sitter => sitter.kind is :person | :bot)
  @clock.stop()
}
