// Leaving a table, losing the connection, and coming back.
part of room

pub fn Room.leave(edit self, edit mail: Mail, edit tx: Tx, name: Str) {
  // Leaving changes nothing in the game, nor anyone else's seat or time, and makes no move later.
  claim if not (old self).is_in_break() { @game == old @game and @clock.due <= old @clock.due }
  claim every seat, sitter in old @sitters {
    if @is_playing() and sitter.name != name {
      @sitters[seat] == sitter and (@game?.mover() != seat or @clock.due == old @clock.due)
    }
  }

  // It ends a break if nobody else is awaited.
  claim if (old self).is_in_break() { (@game is none) == @has_unready_person() }

  @announce(edit mail, edit tx, "{name} leaves the table.")
  seat = @seat_of(name)
  if not @is_playing() {
    @sitters.remove(seat)
    return
  }

  @sitters[seat].kind = :departed
  @announce(edit mail, edit tx, "A bot will play out {name}'s hand.")
  if @game?.mover() == seat { @clock.shorten_to_pause() }
  @end_break_if_ready(edit mail, edit tx)
}

pub fn Room.lose_connection(edit self, edit mail: Mail, edit tx: Tx, name: Str) {
  require @is_playing()

  // It changes nothing in the game, nor its clock, nor anyone else's seat.
  claim if not (old self).is_in_break() { @game == old @game and @clock == old @clock }

  claim every seat, sitter in old @sitters {
    if sitter.name != name { @sitters[seat] == sitter }
  }

  // It ends a break if nobody else is awaited.
  claim if (old self).is_in_break() { (@game is none) == @has_unready_person() }

  @sitters[@seat_of(name)].kind = :absent
  @announce(edit mail, edit tx, "{name} has lost the connection.")
  @end_break_if_ready(edit mail, edit tx)
}

// The person needn't be absent, since a connection can seem alive long after it's lost.
pub fn Room.take_back(edit self, edit mail: Mail, edit tx: Tx, name: Str) {
  // It changes nothing in the game, nor anyone else's seat or time, and gains no time.
  claim @game == old @game and @clock.last_step == old @clock.last_step
  claim @clock.due == old @clock.due or @clock.due == @clock.last_step + @clock.pace.turn_time
  claim every seat, sitter in old @sitters {
    if sitter.name != name {
      @sitters[seat] == sitter and (@game?.mover() != seat or @clock.due == old @clock.due)
    }
  }

  // An abandoned game's codes are only revoked in a later step.
  if not @is_playing() { fail Refusal.no_such_code }

  seat = @sitters.find_where(sitter => sitter.kind.is_own_seat and sitter.name == name)
    else panic("a code is spent when its seat is given up")
  @sitters[seat].kind = :person
  if @game?.mover() == seat { @clock.restore_turn_time() }
  for other in @sitters {
    if other.kind is :person and other.name != name {
      mail.tell(edit tx, other.name, "{name} is back.")
    }
  }

  mail.tell(edit tx, name, "Welcome back, {name}.\n{@look(name)}")
}
